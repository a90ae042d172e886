import site
import widgets/dialog
import widgets/tabs
import widgets/toasts
import widgets/tooltips

import ./state/kept
import ./state/mouse
import ./state/screens
import ./state/sharing
import ./views/drawing_table { DrawingTable }
import ./views/masthead { Masthead }
import ./views/workbench { Workbench }

const config = site.Config { base: "./" }

// A kept design is discarded only once the crafter has agreed.
claim before kept.discard(_) { dialog.confirm returned true }

view Page() {
  <main class="page" on.keydown={screens.press(event)} on.mousedown={mouse.press()}>
    <Masthead/>
    <tabs.Panel id="screens" class="workspace">
      match screens.screen {
        :draw => <DrawingTable on.finish={begin_winding()}/>
        :wind => <Workbench/>
      }
    </tabs.Panel>
    if sharing.offered is not none { <Offer/> }
    <dialog.ConfirmDialog/>
    <toasts.ToastList/>
    <tooltips.Tooltips/>
  </main>
}

fn begin_winding() {
  screens.open(:wind)

  // On a phone, the button that leads here is far down the page.
  Window.scroll("html", 0, 0)
  Window.focus("next-step")
}

// This isn't dialog.confirm, which takes a link that's pasted into an open tab for a press of Back.
view Offer() {
  <dialog.AlertDialog class="confirm" aria-label="A shared design" on.close={sharing.decline()}>
    <h2>"Open the shared design?"</h2>
    <p>"It will take the place of yours, which you'll find under “Kept designs”."</p>
    <div class="confirm-buttons">
      <button on.click={sharing.decline()}>"Keep mine"</button>
      <button class="primary" on.click={sharing.accept()}>"Open it"</button>
    </div>
  </dialog.AlertDialog>
}
