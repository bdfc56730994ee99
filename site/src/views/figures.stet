// The card that weighs the chosen floe against its lift.
import ../rules/reading { Reading }
import ../rules/units { Units }
import ../words { figure }

pub view Figures(reading: Reading, units: Units) {
  live tally = reading.tally(units)

  <section class="panel figures" aria-label="Weight and lift">
    <h2>"Weight against lift"</h2>
    <dl>
      <div><dt>"Ice"</dt><dd>{figure(@tally.ice, units)}</dd></div>
      <div>
        <dt>"{reading.walrus_count.with_noun("walrus", "walruses")} aboard"</dt>
        <dd>{figure(@tally.aboard, units)}</dd>
      </div>
      <div class="weight"><dt>"↓ Weight"</dt><dd>{figure(@tally.weight, units)}</dd></div>
      <div class="lift"><dt>"↑ Lift"</dt><dd>{figure(@tally.lift, units)}</dd></div>
    </dl>
    <p>
      <strong>"{reading.percent_under.to_fixed(1)}%"</strong>
      " of the ice is under."
      <span>" Its lift is the weight of the water which that part pushes aside."</span>
    </p>
  </section>
}
