// The shape of a hoop's opening, and where the needle may go down in it.
import ./geometry { Point }

// The needle has width, so it keeps more than this far from the hoop, along both axes.
const clearance = 10

pub const max_span = 20_000

pub type Span = Int where 1 <= it <= max_span
pub type Radius = Int where 0 <= it <= max_span / 2

pub data Rectangle { width: Span, height: Span, corner: Radius }
  where 2 * corner <= width and 2 * corner <= height

pub data Oval { width: Span, height: Span }

pub type Hoop = rectangle(Rectangle) | oval(Oval)

// Whether a position is over cloth. The hoop's inner edge isn't.
spec fn is_over_cloth(hoop: Hoop, x: Int, y: Int) -> Bool {
  across = 2 * max(x, -x)
  up = 2 * max(y, -y)
  match hoop {
    :rectangle(Rectangle { width, height, corner }) => {
      into_corner_x = across - (width - 2 * corner)
      into_corner_y = up - (height - 2 * corner)
      across < width
        and up < height
        and (into_corner_x <= 0
          or into_corner_y <= 0
          or squared(into_corner_x) + squared(into_corner_y) < squared(2 * corner))
    }
    :oval(Oval { width, height }) =>
      squared(across * height) + squared(up * width) < squared(width * height)
  }
}

spec fn squared(n: Int) -> Int { n * n }

// Whether there's cloth under the needle and for 1 mm on every side of it.
pub spec fn is_safe(hoop: Hoop, needle: Point) -> Bool {
  every dx in -10..=10 {
    every dy in -10..=10 { is_over_cloth(hoop, needle.x + dx, needle.y + dy) }
  }
}

pub fn Hoop.has_room_at(self, needle: Point) -> Bool {
  claim result == is_safe(self, needle)

  proof far_corner_decides(self, needle)

  // Every hoop is symmetric and convex, so it has room if a centered box out to the needle's far
  // side fits.
  box_width = 2 * (needle.x.abs() + clearance)
  box_height = 2 * (needle.y.abs() + clearance)
  match self {
    :rectangle(rectangle) => rectangle.surrounds(box_width, box_height)
    :oval(oval) => oval.surrounds(box_width, box_height)
  }
}

fn Rectangle.surrounds(self, box_width: Size, box_height: Size) -> Bool {
  if box_width >= @width or box_height >= @height { return false }
  diameter = 2 * @corner
  x = box_width - (@width - diameter)
  y = box_height - (@height - diameter)
  x <= 0 or y <= 0 or x * x + y * y < diameter * diameter
}

fn Oval.surrounds(self, box_width: Size, box_height: Size) -> Bool {
  if box_width >= @width or box_height >= @height { return false }
  x = box_width * @height
  y = box_height * @width
  radius = @width * @height
  x * x + y * y < radius * radius
}

// ## Proofs

proof fn far_corner_decides(hoop: Hoop, needle: Point) {
  spec far_x = max(needle.x, -needle.x) + 10
  spec far_y = max(needle.y, -needle.y) + 10
  claim is_safe(hoop, needle) == is_over_cloth(hoop, far_x, far_y)

  if is_over_cloth(hoop, far_x, far_y) {
    prove every dx in -10..=10 {
      every dy in -10..=10 { is_over_cloth(hoop, needle.x + dx, needle.y + dy) }
    } by {
      nearer_is_over_cloth(hoop, far_x, far_y, needle.x + dx, needle.y + dy)
    }
  } else {
    out_x = if needle.x < 0 { -10 } else { 10 }
    out_y = if needle.y < 0 { -10 } else { 10 }
    prove not is_over_cloth(hoop, needle.x + out_x, needle.y + out_y)
  }
}

proof fn nearer_is_over_cloth(hoop: Hoop, far_x: Int, far_y: Int, x: Int, y: Int) {
  require -far_x <= x <= far_x, -far_y <= y <= far_y, is_over_cloth(hoop, far_x, far_y)
  claim is_over_cloth(hoop, x, y)

  across = 2 * max(x, -x)
  up = 2 * max(y, -y)
  match hoop {
    :rectangle(Rectangle { width, height, corner }) => {
      squares_grow(across - (width - 2 * corner), 2 * far_x - (width - 2 * corner))
      squares_grow(up - (height - 2 * corner), 2 * far_y - (height - 2 * corner))
    }
    :oval(Oval { width, height }) => {
      squares_grow(across * height, 2 * far_x * height)
      squares_grow(up * width, 2 * far_y * width)
    }
  }
}

proof fn squares_grow(a: Int, b: Int) {
  claim if 0 <= a <= b { squared(a) <= squared(b) }
}
