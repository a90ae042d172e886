import icons { Icon }
import widgets/tabs

import ../state/screens { Screen }
import ../state/sharing
import ../state/studio
import ./help { Help }
import ./sheet { Sheet }

pub view Masthead() {
  var shows_sheet = false
  var shows_help = false

  <header class="masthead">
    <hgroup>
      <h1>"Curves from Straight Thread"</h1>
      <p class="wide-only">"Draw a curve, and get the nail numbers to wind it."</p>
    </hgroup>
    <tabs.Tabs
      id="screens"
      aria-label="Screens"
      items={Screen.all}
      selected={screens.screen}
      on.select={screens.open(value)}
    >
      view label(tab) { {tab.label} }
    </tabs.Tabs>
    <div class="row extras">
      <button
        class="ghost"
        aria-label="Pattern sheet"
        disabled={studio.plan.steps().is_empty()}
        on.click={@shows_sheet = true}
      >
        <Icon name={icons.printer}/>
        <span class="wide-only">"Pattern sheet"</span>
      </button>
      <button class="ghost" aria-label="Copy link" on.click={sharing.copy_link()}>
        <Icon name={icons.link}/>
        <span class="wide-only">"Copy link"</span>
      </button>
      <button
        class="ghost icon"
        aria-label="How it works"
        data-tip="How it works"
        on.click={@shows_help = true}
      >
        <Icon name={icons.circle_question_mark}/>
      </button>
    </div>
  </header>
  if @shows_sheet {
    <Sheet plan={studio.plan} materials={studio.materials} on.close={@shows_sheet = false}/>
  }
  if @shows_help { <Help on.close={@shows_help = false}/> }
}
