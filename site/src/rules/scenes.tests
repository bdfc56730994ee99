import ./stepping { riders, step_for }

test "two cows ride the first berg for good, and a bull turns it over whenever he comes" {
  var sea = Scene.late_arrival.sea(each(6.5, 10.0, 13.6, 18.0))
  step_for(edit sea, each(4s, 7s, 12s, 120s))
  expect riders(sea).size == 2 and sea.floes[0].motion.angle.to_degrees().abs() < 9.0
  sea.call_walrus(:bull)
  step_for(edit sea, 25s)
  expect sea.floes[0].motion.angle.to_degrees().abs() > 60.0
}

test "the raft carries a crowd" {
  var sea = Scene.raft.sea(13.6)
  step_for(edit sea, 30s)
  expect riders(sea).size == 6
  step_for(edit sea, 10s)
  expect riders(sea).size >= 5 and sea.floes[0].motion.angle.to_degrees().abs() < 5.0
}

test "the postcard's iceberg falls on its side, as its blurb hints" {
  var sea = Scene.postcard.sea(12.0)
  step_for(edit sea, 30s)
  expect sea.floes[0].motion.angle.cos().abs() < 0.5
}
