fn run(edit sea: Sea, seconds: Int) {
  for _ in 0..seconds * 60 { sea.step() }
}

fn riders(sea: Sea) -> Int { sea.walruses.count(one => one.doing is :riding(_)) }

test "two cows ride the first berg for good, and a bull turns it over whenever he comes" {
  var sea = Scene.late_arrival.sea(each(6.5, 10.0, 13.6, 18.0))
  run(edit sea, each(4, 7, 12, 120))
  expect riders(sea) == 2 and sea.floes[0].motion.angle.to_degrees().abs() < 9.0
  sea.call_walrus(:bull)
  run(edit sea, 25)
  expect sea.floes[0].motion.angle.to_degrees().abs() > 60.0
}

test "the raft carries a crowd" {
  var sea = Scene.raft.sea(13.6)
  run(edit sea, 30)
  expect riders(sea) == 6
  run(edit sea, 10)
  expect riders(sea) >= 5 and sea.floes[0].motion.angle.to_degrees().abs() < 5.0
}
