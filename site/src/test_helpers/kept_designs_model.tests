// A plain model of what "Kept designs" should hold, and random actions to take beside it.
import test_tabs { BrowserTab }
import ../rules/design { Design }
import ../rules/frame { Shape }
import ../rules/link
import ../rules/materials { Board, Materials, Shade }
import ./driving { click_all }
import ./samples { two_rings }

// What Undo or Redo brings back. An entry is known by its position in `Model.entries`.
pub data Step { design: Design, working_on: Int?, recolored: Int? }

pub data History { back: List<Step> = [], forward: List<Step> = [] }

pub data Model {
  design: Design,
  // A discarded entry leaves a gap.
  entries: List<Design?> = [],
  working_on: Int? = none,
  tab: Int = 0,
  histories: List<History> = [History {}, History {}],
}

pub fn Model.kept(self) -> List<Design> { @entries.filter_map(entry => entry) }

fn Model.listed(self) -> List<Int> {
  List.filled_by(@entries.size, i => i).filter(i => @entries[i] is not none)
}

fn Model.show(edit self, design: Design, recolored: Int?) {
  if design != @design { @histories[1 - @tab] = History {} }
  @design = design
  if recolored is some(i) and @entries[i] is not none { @entries[i] = design }
}

fn Model.change(edit self, design: Design, recolored: Int? = none) {
  if design == @design { return }
  @histories[@tab].back.push(Step { design: @design, working_on: @working_on, recolored })
  @histories[@tab].forward.clear()
  @show(design, recolored)
}

fn Model.recolor(edit self, materials: Materials) {
  is_open = @working_on is some(i) and @entries[i] == @design
  @change(Design { ..@design, materials }, recolored: if is_open { copy @working_on } else { none })
}

fn Model.open(edit self, design: Design, entry: Int? = none) {
  if design != @design and not @design.motifs.is_empty() and not @kept().has(@design) {
    @entries.push(@design)
  }

  @change(design)
  if entry is none and @working_on is some(i) and @entries[i] == design { return }
  @working_on = if entry is none { @entries.find(design) } else { entry }
}

fn Model.wind(edit self) {
  if @kept().any(design => design.pattern() == @design.pattern()) { return }
  @working_on = @entries.size
  @entries.push(@design)
}

fn Model.travel(edit self, is_back: Bool) {
  edit history = @histories[@tab]
  step = (if is_back { history.back.pop() } else { history.forward.pop() }) else return
  opposite = Step { design: @design, working_on: @working_on, recolored: step.recolored }
  if is_back { history.forward.push(opposite) } else { history.back.push(opposite) }
  @working_on = step.working_on
  @show(step.design, step.recolored)
}

// There are only four colorings and two frames, so that designs often match.
const shades: List<Shade> = ["#5cb8ff", "#000000"]
const shapes: List<Shape> = [:circle, :oval]

pub table Action | weight: Int {
  board          | 4
  shade          | 3
  shape          | 1
  link           | 3
  open           | 2
  clear          | 1
  wind           | 1
  discard        | 1
  undo           | 4
  redo           | 2
  reload         | 1
  change_tab     | 1
}

pub const actions = Action.all.flat_map(action => List.filled(action.weight, action))

// It takes the action on the page and in the model. `choice` settles whatever that leaves open.
pub fn take_action(action: Action, choice: Int, tab: BrowserTab, edit model: Model) {
  (design, listed) = (copy model.design, model.listed())
  (board, shade) = (Board.all[choice % 2], shades[choice / 2 % 2])
  match action {
    :board => {
      tab.click(board.label)
      model.recolor(Materials { ..design.materials, board })
    }
    :shade => {
      tab.type("Thread's shade", shade)
      model.recolor(design.materials.with_shade(:sky, shade))
    }
    :shape => {
      tab.click(shapes[choice % 2].label)
      model.change(Design { ..design, frame: design.frame.with_shape(shapes[choice % 2]) })
    }
    :link => {
      shared = Design { ..two_rings(), materials: Materials { board }.with_shade(:sky, shade) }
      tab.visit("/#{link.pack(shared)}")
      if shared != design and not design.motifs.is_empty() { tab.click("Open it") }
      model.open(shared)
    }
    :open => if not listed.is_empty() {
      position = choice % listed.size
      tab.click("Open design {position + 1}")
      model.open(model.kept()[position], entry: listed[position])
    }
    :clear => if not design.motifs.is_empty() {
      tab.click("Clear the frame")
      model.open(Design { ..design, motifs: [] })
    }
    :wind => if not design.motifs.is_empty() {
      click_all(tab, ["Get the steps", "Next step", "Draw"])
      model.wind()
    }
    :discard => if not listed.is_empty() {
      position = choice % listed.size
      click_all(tab, ["Discard design {position + 1}", "Discard"])
      model.entries[listed[position]] = none
    }
    :undo | :redo => {
      button = if action == :undo { "Undo" } else { "Redo" }
      if tab.is_enabled(button) { tab.click(button) }
      model.travel(is_back: action == :undo)
    }
    :reload => {
      tab.reload()
      model.histories[model.tab] = History {}
    }
    :change_tab => model.tab = 1 - model.tab
  }
}
