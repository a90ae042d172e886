// Links that hold a design.
import browser
import router
import widgets/toasts

import ../rules/design { Design }
import ../rules/gallery { is_own_work }
import ../rules/link
import ./studio

// A design from a link, which waits here while the page asks whether to open it.
pub var offered: Design? = none

pub action copy_link() {
  skip if running

  (path, _) = router.url.cut('#')
  if await Clipboard.write("{window.origin}{path}#{link.pack(studio.design)}") {
    toasts.show("Copied a link to this design.", kind: :success)
  } else {
    toasts.show("This browser wouldn't copy the link.", kind: :error)
  }
}

task open_link {
  restart on router.fragment()

  if router.fragment().is_empty() { return }
  if link.unpack(router.fragment()) is some(shared) {
    @offered = shared
    if shared == studio.design or not is_own_work(studio.design) { accept() }
  } else {
    toasts.show("That link doesn't hold a design. It may have been cut short.", kind: :error)
  }

  // If the link stayed in the address, each reload would open it again.
  router.replace("#")
}

pub fn accept() {
  if @offered.take() is some(shared) { studio.start_from(shared) }
}

pub fn decline() { @offered = none }
