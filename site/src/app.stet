import site
import widgets/tooltips
import ./views/board { Board }
import ./views/examples { Examples }
import ./views/toolbar { Toolbar }

const config = site.Config { base: "./" }

view Page() {
  <div class="page">
    <header class="masthead">
      <hgroup>
        <h1>"Curves from Straight Thread"</h1>
        <p>"Draw a curve, and get the nail numbers to wind it."</p>
      </hgroup>
    </header>
    <main class="workspace">
      <div class="stage">
        <Toolbar/>
        <div class="easel"><Board/></div>
      </div>
      <aside class="panel"><Examples/></aside>
    </main>
    <tooltips.Tooltips/>
  </div>
}
