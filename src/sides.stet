// The sides and corners of a rectangle.

must only panic explicitly

// `inward` is the sign of the way from a side into the rectangle.
pub table Side | is_level: Bool | inward: Int {
  top          | true           | 1
  right        | false          | -1
  bottom       | true           | -1
  left         | false          | 1
}

pub table Corner | upright: Side | level: Side {
  top_left       | :left         | :top
  top_right      | :right        | :top
  bottom_right   | :right        | :bottom
  bottom_left    | :left         | :bottom
}

pub fn Side.opposite(self) -> Side { Side.all[(Int(self) + 2) % 4] }

pub fn Corner.opposite(self) -> Corner { Corner.all[(Int(self) + 2) % 4] }

// Returns the other side that meets in this corner.
pub fn Corner.neighbor(self, side: Side) -> Side {
  if side.is_level { @upright } else { @level }
}

// Returns the corners at a side's ends, from left to right or from top to bottom.
pub fn Side.corners(self) -> (Corner, Corner) {
  match self {
    :top => (:top_left, :top_right)
    :right => (:top_right, :bottom_right)
    :bottom => (:bottom_left, :bottom_right)
    :left => (:top_left, :bottom_left)
  }
}

pub data Sides<T> { top: T, right: T, bottom: T, left: T }
pub data Corners<T> { top_left: T, top_right: T, bottom_right: T, bottom_left: T }

pub inline fn Sides.get<T: Copy>(self, side: Side) -> T {
  match side {
    :top => @top
    :right => @right
    :bottom => @bottom
    :left => @left
  }
}

pub inline fn Sides.map<T, R: Owned, E>(self, change: fn(T) -> R fails E) -> Sides<R> fails E {
  Sides { top: change(@top), right: change(@right), bottom: change(@bottom), left: change(@left) }
}

pub inline fn Corners.get<T: Copy>(self, corner: Corner) -> T {
  match corner {
    :top_left => @top_left
    :top_right => @top_right
    :bottom_right => @bottom_right
    :bottom_left => @bottom_left
  }
}

pub inline fn Corners.map<T, R: Owned>(self, change: fn(T) -> R) -> Corners<R> {
  Corners {
    top_left: change(@top_left),
    top_right: change(@top_right),
    bottom_right: change(@bottom_right),
    bottom_left: change(@bottom_left),
  }
}

// Returns what two rectangles have in common, given the coordinates of their edges.
pub inline fn overlap(a: Sides<Int>, b: Sides<Int>) -> Sides<Int>? {
  (left, right) = (max(a.left, b.left), min(a.right, b.right))
  (top, bottom) = (max(a.top, b.top), min(a.bottom, b.bottom))
  if left < right and top < bottom { Sides { top, right, bottom, left } } else { none }
}

// Returns the smallest rectangle that holds two others.
pub inline fn hull(a: Sides<Int>, b: Sides<Int>) -> Sides<Int> {
  Sides {
    top: min(a.top, b.top),
    right: max(a.right, b.right),
    bottom: max(a.bottom, b.bottom),
    left: min(a.left, b.left),
  }
}

// Whether one rectangle has all of another.
pub spec fn holds<T: Ordered>(outer: Sides<T>, inner: Sides<T>) -> Bool {
  outer.top <= inner.top
    and inner.bottom <= outer.bottom
    and outer.left <= inner.left
    and inner.right <= outer.right
}
