import widgets/dialog
import widgets/shortcuts

import ../rules/handouts
import ../state/screens

const all_commands = screens.drawing_commands + screens.winding_commands

pub view Help(on.close) {
  <dialog.Dialog aria-label="How it works" on.close={on.close()}>
    <div class="stack">
      <h2>"How it works"</h2>
      <p>
        "Every thread is straight. The page picks those that just graze your curve, and the curve "
        "appears where they crowd together. Each runs on to a nail at both ends, so a few wide "
        "bends show better than many small ones."
      </p>
      <p>
        "To make it, print the nail template from the pattern sheet, lay it on your board, and "
        "drive in the nails. Tie on at the first nail, and hook the thread round each nail in the "
        "list. {handouts.how_to_read}"
      </p>
      <shortcuts.Sheet commands={all_commands}/>
      <button class="primary" on.click={on.close()}>"Got it"</button>
    </div>
  </dialog.Dialog>
}
