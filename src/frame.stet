// The camera's frame. Positions are in pixels from its top left, with y running down.
import vectors

pub type Point = vectors.Vec2<F64>
pub type Extent = Int where 1 <= it <= 1_000_000

pub data Frame { width: Extent, height: Extent }

pub Frame is FromText {
  misfit = "must be WIDTHxHEIGHT in pixels, such as 1920x1080"

  fn read(text: Str) -> Frame? {
    (width, height) = try read_dimensions(text)
    Frame { width: try Extent.of(width), height: try Extent.of(height) }
  }
}

pub Frame is Shown {
  fn text(self) -> Text { "{@width}x{@height}" }
}

// Reads two numbers with an x between them, such as "4x3".
pub fn read_dimensions(text: Str) -> (Int, Int)? {
  (across, down) = text.cut('x')
  (try across.to_int(), try (try down).to_int())
}

pub fn Frame.center(self) -> Point { vectors.vec2(F64(@width), F64(@height)) / 2.0 }

pub fn Frame.diagonal(self) -> F64 { F64(@width).hypot(F64(@height)) }

pub fn Frame.contains(self, point: Point) -> Bool {
  0.0 <= point.x < F64(@width) and 0.0 <= point.y < F64(@height)
}

expect Frame.read("640x480") == Frame { width: 640, height: 480 }
expect Frame.read(each("", "640", "640x", "0x480", "640x-1", "640x480x3")) is none
