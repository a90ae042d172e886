// The nail template on pages. While it's open, it's all that the browser prints.
import icons { Icon }
import widgets/dialog

import ../rules/frame { Frame }
import ../rules/marks { type_size }
import ../rules/pages { pages, true_outline }
import ../rules/tiling { Paper }
import ./guide_page { GuidePage }
import ./template_page { TemplatePage, exact_points }

pub view PagedTemplate(frame: Frame, on.close) {
  var paper = Paper.a4
  live all_pages = pages(frame, @paper)
  live outline = exact_points(true_outline(frame))

  <dialog.Dialog
    class="paged-template on-{@paper.name}"
    aria-label="Template on pages"
    on.close={on.close()}
  >
    <header class="row">
      <h2>"Template on pages"</h2>
      <button class="ghost icon end" aria-label="Back to the pattern sheet" on.click={on.close()}>
        <Icon name={icons.x}/>
      </button>
    </header>
    <div class="row choices">
      <div class="segmented" role="group" aria-label="Paper">
        for choice in Paper.all {
          <button aria-pressed={choice == @paper} on.click={@paper = choice}>{choice.label}</button>
        }
      </div>
      <p class="page-count" role="status">
        "{@all_pages.size + 1} pages: the guide and {@all_pages.size} more"
      </p>
      <button class="primary end" on.click={Window.print()}>
        <Icon name={icons.printer}/>
        "Print the template"
      </button>
    </div>
    <div class="papers">
      <div class="paper first">
        <GuidePage frame={frame} paper={@paper} all_pages={@all_pages}/>
      </div>
      for i, page in @all_pages key i {
        <div class="paper">
          <TemplatePage page={page} paper={@paper} outline={@outline} type_size={type_size(frame)}/>
        </div>
      }
    </div>
  </dialog.Dialog>
}
