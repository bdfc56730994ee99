import test_tabs { css }
import ../hands { open_paused, point_to, use_tool }
import ../rules/polygon { point }

with test_tabs

test "the outline that Push goes by is that of the walrus as it's drawn" {
  set_time_limit(120s)
  tab = open_paused("Open water")
  tab.set_reduced_motion(true)
  use_tool(tab, "Drop", [(1.0, -2.0)])
  var one = Walrus(0, :bull, point(1.0, -2.0))
  one.at.y += 0.2 * one.length()

  // These are hundredths of its length, and the outline may be three of those out.
  unit = one.length() / 100.0
  for across in -60..=60 by 10 {
    for up in -5..=65 by 7 {
      spot = one.at + point(F64(across), -F64(up)) * unit
      point_to(tab, spot.x, spot.y)
      is_drawn = tab.count(css(".walrus:hover")) == 1
      nudges = [point(3.0, 0.0), point(-3.0, 0.0), point(0.0, 3.0), point(0.0, -3.0)]
      expect one.covers(spot) == is_drawn
        or nudges.any(nudge => one.covers(spot + nudge * unit) == is_drawn)
    }
  }
}
