test "a ledge right at all three limits will do, and one just past any of them won't" {
  limit = Landing { height: 0.9, slope: 12.0, room: 220 }
  expect foothold(limit, :bull) is not none
  expect objection(Landing { ..limit, height: 0.91 }, :bull) == :too_high
  expect objection(Landing { ..limit, slope: 12.1 }, :bull) == :too_steep
  expect objection(Landing { ..limit, room: 219 }, :bull) == :no_room
  expect objection(Landing { ..limit, room: 219 }, :cow) is none
}

fn starts(wanted: [Int], width: Size) -> List<Int> {
  make_room(wanted.map(start => Berth { start, length: 100 }), width).map(berth => berth.start)
}

test "walruses who have room stay where they are" {
  expect starts([20, 300], 500) == [20, 300]
  expect starts([], 500) == []
}

test "a newcomer at either end shoves the others along" {
  expect starts([0, 20, 300], 500) == [0, 100, 300]
  expect starts([250, 380, 400], 500) == [200, 300, 400]
}

test "too many hang over both ends" { expect starts([0, 50, 100], 200) == [-50, 50, 150] }

test "berths that overlap are spread, and one that's well away stays where it is" {
  berths = [-300, -250, 400].map(start => Berth { start, length: 100 })
  expect spread(berths).map(berth => berth.start) == [-300, -200, 400]
  expect spread(berths[..2]).map(berth => berth.start) == [-325, -225]
  expect spread([]) == []
}
