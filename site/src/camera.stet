// Fits the sea to the window.
import ./rules/polygon { Point, point }

// The window's size, in pixels.
pub data Camera { width: F64, height: F64 }

pub fn fit_window() -> Camera {
  (width, height) = Window.size()
  Camera { width: F64(width), height: F64(height) }
}

// Pixels to the meter. At least 13 meters show across, and 17 from top to bottom.
pub fn Camera.scale(self) -> F64 { max(min(@width / 13.0, @height / 17.0), 1.0) }

pub fn Camera.half_width(self) -> F64 { @width / 2.0 / @scale() }

// Where the middle of the waterline is, in pixels.
pub fn Camera.origin(self) -> Point { point(@width / 2.0, (@height * 0.42).round()) }

pub fn Camera.to_screen(self, spot: Point) -> Point { @origin() + spot * @scale() }

// A pixel outside the window counts as the nearest one inside it.
pub fn Camera.to_sea(self, x: F64, y: F64) -> Point {
  (point(x.clamp(0.0, @width), y.clamp(0.0, @height)) - @origin()) / @scale()
}

// The nearest spot that's inside the window.
pub fn Camera.in_sight(self, spot: Point) -> Point {
  spot.max(@to_sea(0.0, 0.0)).min(@to_sea(@width, @height))
}

test "pixels and meters convert both ways" {
  camera = Camera { width: 1200.0, height: 850.0 }
  expect camera.to_sea(700.0, 307.0) == point(2.0, -1.0)
  expect camera.to_screen(point(2.0, -1.0)) == point(700.0, 307.0)
  expect camera.to_sea(-500.0, 357.0) == point(-12.0, 0.0)
}
