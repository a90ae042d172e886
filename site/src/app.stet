import icons { Icon }
import site
import widgets/dialog
import widgets/tabs
import widgets/toasts
import widgets/tooltips

import ./state/sharing
import ./state/studio
import ./views/drawing_table { DrawingTable }
import ./views/sheet { Sheet }
import ./views/workbench { Workbench }

const config = site.Config { base: "./" }

table Screen | label: Str {
  draw       | "Draw"
  wind       | "Wind by hand"
}

var screen = Screen.draw
var shows_sheet = false

fn open(next: Screen) {
  studio.select(none)
  @screen = next
}

fn begin_winding() {
  open(:wind)
  Window.focus("next-step")
}

view Page() {
  <main class="page">
    <header class="masthead">
      <hgroup>
        <h1>"Curves from Straight Thread"</h1>
        <p>"Draw a curve, and get the nail numbers to wind it."</p>
      </hgroup>
      <tabs.Tabs
        id="screens"
        aria-label="Screens"
        items={Screen.all}
        selected={@screen}
        on.select={open(value)}
      >
        view label(tab) { {tab.label} }
      </tabs.Tabs>
      <div class="row extras">
        <button
          class="ghost"
          disabled={studio.plan.steps().is_empty()}
          on.click={@shows_sheet = true}
        >
          <Icon name={icons.printer}/>
          <span>"Pattern sheet"</span>
        </button>
        <button class="ghost" on.click={sharing.copy_link()}>
          <Icon name={icons.link}/>
          <span>"Copy link"</span>
        </button>
      </div>
    </header>
    <tabs.Panel id="screens" class="workspace">
      match @screen {
        :draw => <DrawingTable on.finish={begin_winding()}/>
        :wind => <Workbench/>
      }
    </tabs.Panel>
    if @shows_sheet {
      <Sheet plan={studio.plan} on.close={@shows_sheet = false}/>
    }
    if sharing.offered is not none { <Offer/> }
    <toasts.ToastList/>
    <tooltips.Tooltips/>
  </main>
}

// This isn't dialog.confirm, which takes a link that's pasted into an open tab for a press of Back.
view Offer() {
  <dialog.AlertDialog class="confirm" aria-label="A shared design" on.close={sharing.decline()}>
    <h2>"Open the shared design?"</h2>
    <p>"It will take the place of yours. Undo brings yours back until you leave the page."</p>
    <div class="confirm-buttons">
      <button on.click={sharing.decline()}>"Keep mine"</button>
      <button class="primary" on.click={sharing.accept()}>"Open it"</button>
    </div>
  </dialog.AlertDialog>
}
