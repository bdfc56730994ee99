// One moment of the sea, with the splashes and the cry that go with it.
import ./capsize { Lookout }
import ./sea { Sea }
import ./spray { Spray }

pub data Snapshot { sea: Sea, spray: Spray = Spray(), lookout: Lookout = Lookout() }

pub fn Snapshot.step(edit self) {
  @sea.step()
  @spray.step(@sea)
  @lookout.step(@sea)
}

pub fn Snapshot.cry(self) -> F64? { @lookout.cry(@sea) }
