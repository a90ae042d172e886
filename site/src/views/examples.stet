import ../rules/gallery { Example }
import ../rules/plan { Plan }
import ../state/studio
import ./picture { Miniature }

pub view Examples() {
  <section>
    <h2>"Start from an example"</h2>
    <div class="examples">
      for example in Example.all {
        <button class="plain" on.click={studio.start_from(example.design())}>
          <Thumbnail plan={Plan(example.design())}/>
          {example.label}
        </button>
      }
    </div>
  </section>
}

// A fan is one element here, since a thumbnail is too small to show where threads overlap.
view Thumbnail(plan: Plan) {
  <Miniature frame={plan.frame}>
    for i, fan in plan.fans key i {
      lines = fan.threads.map(thread => {
        (from, to) = (plan.nails[thread.low], plan.nails[thread.high])
        "M{from.x} {from.y}L{to.x} {to.y}"
      })
      <path d={lines.join("")} stroke={fan.trace.style.color.first_shade}/>
    }
  </Miniature>
}
