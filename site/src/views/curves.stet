// The list of curves, and the style of the selected one or else of the next to be drawn.
import icons { Icon }

import ../rules/color { Color }
import ../rules/curve { Curve, fewest_handles, most_handles }
import ../rules/design { Style, fewest_copies, most_copies }
import ../rules/fan { Density, highest_density, lowest_density }
import ../rules/plan { is_too_few_to_show }
import ../state/editing
import ../state/history
import ../state/selection
import ../state/studio
import ./controls { Dot, Slider }
import ./own_thread { OwnThread }

pub view Curves() {
  <section>
    <header class="row">
      <h2>"Curves"</h2>
      <button
        class="ghost small end"
        disabled={studio.design.is_full()}
        on.click={editing.add_arc()}
      >
        <Icon name={icons.plus}/>
        "Add an arc"
      </button>
    </header>
    <ul class="curves" tabindex="-1">
      for i, motif in studio.design.motifs key i {
        <CurveRow index={i} color={motif.style.color} count={studio.thread_counts[i]}/>
      }
    </ul>
    if studio.design.motifs.is_empty() {
      <p class="muted">"None yet. Wide, open bends make the clearest edges."</p>
    }
    <StyleControls style={editing.style}/>
    if editing.selected is some(motif) {
      <HandleControls motif={motif} curve={studio.design.motifs[motif].curve}/>
    }
  </section>
}

view CurveRow(index: Int, color: Color, count: Int) {
  live is_selected = editing.selected == index

  <li class.selected={@is_selected}>
    <button
      class="plain name"
      aria-label="Curve {index + 1}"
      aria-pressed={@is_selected}
      on.click={selection.select(if @is_selected { none } else { index })}
    >
      <Dot paint={studio.materials.paint(color)}/>
      "Curve {index + 1}"
    </button>
    <span class="count">{count.with_noun("thread", "threads")}</span>
    <button
      class="ghost icon small"
      aria-label="Delete curve {index + 1}"
      on.click={editing.delete(index)}
    >
      <Icon name={icons.x}/>
    </button>
    if is_too_few_to_show(count) {
      <small class="warning">
        "Too few to show. Bend it more inside the frame, add nails, or raise the tolerance."
      </small>
    }
  </li>
}

// With these and the arrow keys, any curve can be made without a pointer.
view HandleControls(motif: Int, curve: Curve) {
  <div class="row">
    <button
      class="icon small"
      aria-label="Remove a handle"
      disabled={curve.handles.size == fewest_handles}
      on.click={editing.reshape(motif, curve.with_one_less_handle())}
    >
      <Icon name={icons.minus}/>
    </button>
    <span>"{curve.handles.size} handles"</span>
    <button
      class="icon small"
      aria-label="Add a handle"
      disabled={curve.handles.size == most_handles}
      on.click={editing.reshape(motif, curve.with_one_more_handle())}
    >
      <Icon name={icons.plus}/>
    </button>
    <label class="end">
      <input
        type="checkbox"
        role="switch"
        checked={curve.is_closed}
        on.change={editing.reshape(motif, Curve { ..curve, is_closed: checked })}
      />
      "Loop"
    </label>
  </div>
}

view StyleControls(style: Style) {
  <div class="style">
    <h3>
      if editing.selected is some(index) {
        "Style of curve {index + 1}"
      } else {
        "Style of the next curve you draw"
      }
    </h3>
    <div class="swatches" role="group" aria-label="Color">
      for color in Color.all {
        <button
          class="plain"
          aria-label={studio.materials.label(color)}
          data-tip={studio.materials.label(color)}
          aria-pressed={color == style.color}
          style.background-color={studio.materials.paint(color)}
          on.click={editing.restyle(Style { ..style, color })}
        ></button>
      }
      <label>
        <input
          type="checkbox"
          role="switch"
          checked={style.is_mirrored}
          on.change={editing.restyle(Style { ..style, is_mirrored: checked })}
        />
        "Mirror"
      </label>
    </div>
    <OwnThread color={style.color}/>
    <Slider
      label="Density"
      reading={describe_density(style.density)}
      amount={style.density}
      least={lowest_density}
      most={highest_density}
      step={10}
      on.slide={editing.restyle(Style { ..style, density: value }, is_sliding: true)}
      on.settle={history.settle()}
    />
    <Slider
      label="Copies"
      reading={if style.copies == 1 { "just one" } else { "{style.copies} around" }}
      amount={style.copies}
      least={fewest_copies}
      most={most_copies}
      on.slide={editing.restyle(Style { ..style, copies: value }, is_sliding: true)}
      on.settle={history.settle()}
    />
  </div>
}

table describe_density(density: Density) -> Str {
  ..=30   => "airy"
  31..=60 => "light"
  61..=90 => "full"
  else    => "dense"
}
