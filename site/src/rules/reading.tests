import ./polygon { point, rectangle }
import ./shapes { floe_of }

test "a reading adds the walruses to the ice, and moves the weight toward them" {
  ice = floe_of(rectangle(-2.5, -0.5, 5.0, 2.0))
  found = of(ice, [Load { kilograms: 1660.0, at: point(2.0, -1.5) }])
  expect found.total_kilograms() == 20_000 and found.lift_kilograms() == 15_375
  expect found.percent_under == 75.0
  expect (found.weight.at - point(0.166, 0.334)).length() < 1e-9
}
