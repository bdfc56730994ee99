import ./scenes { Scene }

test "the cry goes up once as the late arrival rolls, and lasts three of the sea's seconds" {
  var now = Snapshot { sea: Scene.late_arrival.sea(12.0) }, crying = List<Int>()
  for ticks in 0..2700 {
    if ticks == 900 { now.sea.call_walrus(:bull) }
    now.step()
    if now.cry() is not none { crying.push(ticks) }
  }

  expect crying.size == 180 and crying[0] > 900 and crying[179] == crying[0] + 179
}
