import ./floe { Weight }

expect [0, 400, 900, 1500, 44_016].map(weight => Units.pounds.of(weight))
  == [0, 882, 1984, 3307, 97_039]

expect Units.pounds.of(1_000_000_000) == 2_204_622_622
expect Units.pounds.of_parts([33_012, 11_004]) == [72_779, 24_260]

// Each half is 48,519.3 lb, and the whole is 97,038.7.
expect Units.pounds.of_parts([22_008, 22_008]) == [48_520, 48_519]

// Each half is 24,259.7 lb, and the whole is 48,519.3.
expect Units.pounds.of_parts([11_004, 11_004]) == [24_259, 24_260]

test "parts add up in pounds, and no more of them than that takes are off the nearest pound" (
  weights: List<Weight>,
) {
  parts = weights[..min(weights.size, 14)].map(weight => Int(weight))
  figures = Units.pounds.of_parts(parts)
  nearest = parts.map(part => (F64(part) / 0.45359237).round().to_int_clamped())
  var moved = 0
  for at, figure in figures {
    expect F64(figure).is_near(F64(parts[at]) / 0.45359237, 1.0)
    if figure != nearest[at] { moved += 1 }
  }

  expect F64(figures.sum()).is_near(F64(parts.sum()) / 0.45359237, 0.50001)
  expect moved == (figures.sum() - nearest.sum()).abs()
}
