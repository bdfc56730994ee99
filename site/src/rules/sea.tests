import ./polygon { rectangle }
import ./scenes { Scene }

fn Sea.run(edit self, seconds: Int) {
  for _ in 0..seconds * 60 { @step() }
}

test "ice that's out of sight drifts back" {
  var sea = Sea(8.0)
  sea.add_ice(rectangle(12.0, 0.0, 3.0, 1.0))
  sea.run(30)
  expect sea.floes[0].outline().all(corner => corner.x.abs() <= 8.1)
}

test "the postcard's iceberg falls on its side, as its blurb hints" {
  var sea = Scene.postcard.sea(12.0)
  sea.run(30)
  expect sea.floes[0].motion.angle.cos().abs() < 0.5
}
