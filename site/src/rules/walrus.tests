import ./shapes { block, floe_of, outline_of }

// Drops a cow onto ice that's held still, and returns it after some seconds.
fn drop_on(ice: Floe, x: F64, seconds: Int = 4) -> Walrus {
  var cow = Walrus(0, :cow, point(x, -5.0))
  for _ in 0..seconds * 60 {
    var floes: List<Floe> = [ice]
    match cow.doing {
      :falling => cow.fall(edit floes, 1.0 / 60.0)
      :riding(seat) => cow.ride(seat, ice, 1.0 / 60.0)
      else => break
    }
  }

  cow
}

fn ramp(rise: F64) -> Floe {
  floe_of(outline_of([(-3.0, -0.2), (3.0, -0.2 - rise), (3.0, 3.0), (-3.0, 3.0)]))
}

test "a walrus lands where it's dropped, and puts all its weight there" {
  ice = block(8.0, 2.0)
  load = drop_on(ice, 2.5).load_on(ice) else panic("it landed")
  expect load.kilograms == 900.0 and load.at.x.is_near(2.5, 1e-9)
  expect drop_on(ice, 2.5).load_on(block(8.0, 2.0, id: 1)) is none
}

test "one that misses the ice swims" { expect drop_on(block(8.0, 2.0), 4.5).doing is :swimming }

test "it keeps its grip on a gentle slope, and slides down a steep one" {
  expect drop_on(ramp(2.0), 1.0).doing is :riding(_)
  slid = drop_on(ramp(3.0), 1.0)
  expect slid.doing is :swimming and slid.at.x < -3.0
}

test "a landing knocks the ice down at that end" {
  var floes: List<Floe> = [block(8.0, 2.0)]
  var bull = Walrus(0, :bull, point(-3.0, -4.0))
  while bull.doing is :falling { bull.fall(edit floes, 1.0 / 60.0) }
  expect floes[0].motion.velocity.y > 0.3 and floes[0].motion.spin < -0.1
}

test "a walrus that's falling fast lands on ice that's 15 cm thick" {
  var floes: List<Floe> = [floe_of(polygon.rectangle(-3.0, -0.6, 6.0, 0.15))]
  var calf = Walrus(0, :calf, point(0.0, -7.0))
  while calf.doing is :falling { calf.fall(edit floes, 1.0 / 60.0) }
  expect calf.doing is :riding(_)
}

type Centimeters = Int where 1 <= it <= 1200
type Thickness = Int where 12 <= it <= 50

// The hand holds a walrus by its center, so its belly may be lower than the ice that it's over.
test "a walrus that's let go over level ice lands there, however high it is or thin the ice" (
  kind: Kind,
  height: Centimeters,
  thickness: Thickness,
) {
  var floes: List<Floe> = [floe_of(polygon.rectangle(-3.0, -0.6, 6.0, F64(thickness) / 100.0))]
  var one = Walrus(0, kind, point(0.0, 0.0))
  one.at += point(1.0, -0.6 - F64(height) / 100.0) - one.center()
  while one.doing is :falling { one.fall(edit floes, 1.0 / 60.0) }
  expect one.doing is :riding(seat) and seat.along.is_near(4.0, 1e-9)
}
