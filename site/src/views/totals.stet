import ../rules/measure
import ../rules/plan { Plan }

pub view Totals(plan: Plan) {
  <dl class="totals">
    <div><dt>"Threads"</dt><dd>{plan.thread_count().with_commas()}</dd></div>
    <div><dt>"Steps"</dt><dd>{plan.steps().size.with_commas()}</dd></div>
    <div><dt>"Length"</dt><dd>"{measure.total_meters(plan).to_fixed(1)} m"</dd></div>
  </dl>
}
