// The frame that's drawn on.
import ../state/studio
import ./picture

pub view Board() {
  <svg class="board" viewBox={picture.view_box} role="group" aria-label="The frame">
    <picture.Backing frame={studio.plan.frame}/>
    <picture.Threads
      nails={studio.plan.nails}
      steps={studio.plan.winding.steps}
      count={studio.plan.steps().size}
    />
    <picture.Nails frame={studio.plan.frame}/>
    <picture.NailNumbers frame={studio.plan.frame}/>
  </svg>
}
