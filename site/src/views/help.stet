import widgets/dialog
import widgets/shortcuts
import ../commands
import ../play
import ../rules/haul_out { Kind, reach, steepest }
import ../rules/water { ice_density, sea_density, slab_thickness }
import ../words { density }

pub view Help() {
  lengths = Kind.all.map(kind => "{(F64(kind.length) / 100.0).to_fixed(1)} m for a {kind.name}")

  <dialog.Dialog class="help" aria-label="How it works" on.close={commands.run(:help)}>
    <h2>"How it works"</h2>
    <ul>
      <li>
        "Each outline is a slab {slab_thickness.to_fixed(0)} m thick. A cubic meter of ice weighs "
        "{density(ice_density, play.units)} and one of sea weighs "
        "{density(sea_density, play.units)}, so about nine tenths of it ends up under."
      </li>
      <li>
        "The sea pushes up at the middle of the part that's underwater. Whenever that isn't in "
        "line with the weight, the ice turns."
      </li>
      <li>
        "A walrus climbs a ledge that's no more than {reach} m high and slopes no more than "
        "{steepest.to_fixed(0)}°. It needs room too: {lengths.join(", ")}."
      </li>
      <li>
        "The buttons and figures are for the piece that you last drew or pushed, or else the heaviest."
      </li>
      <li>
        "To use a tool from the keyboard, steer with the arrows. Space presses, and then lets go."
      </li>
      <li>
        "Pause (K) stops the sea, and Speed (F) goes round 1×, 4× and ¼×. Back and Forward (comma "
        "and full stop) move a tenth of a second. While it's paused, Push only chooses a piece."
      </li>
      <li>
        "The slider, Time, goes back up to a minute, and Play repeats what happened. Act in the past "
        "and the sea carries on from there, until you undo it. Drawing, Melt, Undo, Redo and the "
        "scenes begin the record afresh."
      </li>
      <li>"Units (U) switches the weights between kilograms and pounds."</li>
    </ul>
    <div class="wide-only"><shortcuts.Sheet commands={commands.all}/></div>
    <footer>
      <button class="primary" on.click={commands.run(:help)}>"Back to the ice"</button>
    </footer>
  </dialog.Dialog>
}
