// The screen on which a design is made.
import icons { Icon }

import ../state/kept
import ../state/studio
import ./drawing_board { DrawingBoard }
import ./curves { Curves }
import ./examples { Examples }
import ./frame_settings { FrameSettings }
import ./kept_designs { KeptDesigns }
import ./toolbar { Toolbar }
import ./totals { Totals }
import ./transport { Transport }

pub view DrawingTable(on.finish) {
  var shows_sketch = false

  <div class="stage">
    <Toolbar shows_sketch={edit @shows_sketch}/>
    <div class="easel"><DrawingBoard shows_sketch={@shows_sketch}/></div>
    <Transport/>
  </div>
  <aside class="panel">
    <Examples/>
    if not kept.shelf.entries.is_empty() { <KeptDesigns/> }
    <Curves/>
    <FrameSettings design={studio.design}/>
    <footer class="row">
      <Totals plan={studio.plan}/>
      <button class="primary end" disabled={studio.plan.steps().is_empty()} on.click={on.finish()}>
        "Get the steps"
        <Icon name={icons.arrow_right}/>
      </button>
    </footer>
  </aside>
}
