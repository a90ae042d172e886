import site
import widgets/toasts
import widgets/tooltips
import ./state/studio
import ./views/board { Board }
import ./views/curves { Curves }
import ./views/examples { Examples }
import ./views/frame_settings { FrameSettings }
import ./views/toolbar { Toolbar }
import ./views/totals { Totals }
import ./views/transport { Transport }

const config = site.Config { base: "./" }

view Page() {
  var shows_sketch = false

  <div class="page">
    <header class="masthead">
      <hgroup>
        <h1>"Curves from Straight Thread"</h1>
        <p>"Draw a curve, and get the nail numbers to wind it."</p>
      </hgroup>
    </header>
    <main class="workspace">
      <div class="stage">
        <Toolbar shows_sketch={edit @shows_sketch}/>
        <div class="easel"><Board shows_sketch={@shows_sketch}/></div>
        <Transport/>
      </div>
      <aside class="panel">
        <Examples/>
        <Curves/>
        <FrameSettings design={studio.design}/>
        <footer class="row"><Totals plan={studio.plan}/></footer>
      </aside>
    </main>
    <toasts.ToastList/>
    <tooltips.Tooltips/>
  </div>
}
