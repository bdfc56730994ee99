// The card that weighs the chosen floe against its lift.
import ../rules/reading { Reading }
import ../words { kilograms }

pub view Figures(reading: Reading) {
  <section class="panel figures" aria-label="Weight and lift">
    <h2>"Weight against lift"</h2>
    <dl>
      <div><dt>"Ice"</dt><dd>{kilograms(reading.ice_kilograms)}</dd></div>
      <div>
        <dt>"{reading.walrus_count.with_noun("walrus", "walruses")} aboard"</dt>
        <dd>{kilograms(reading.walrus_kilograms)}</dd>
      </div>
      <div class="weight"><dt>"↓ Weight"</dt><dd>{kilograms(reading.total_kilograms())}</dd></div>
      <div class="lift"><dt>"↑ Lift"</dt><dd>{kilograms(reading.lift_kilograms())}</dd></div>
    </dl>
    <p>
      <strong>"{reading.percent_under.to_fixed(1)}%"</strong>
      " of the ice is under."
      <span>" Its lift is the weight of the water which that part pushes aside."</span>
    </p>
  </section>
}
