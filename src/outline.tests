import ./fixtures { equal_corners }

fn corners(radii: [(Int, Int); 4]) -> Corners<Radius> {
  Corners {
    top_left: Radius { x: radii[0].0, y: radii[0].1 },
    top_right: Radius { x: radii[1].0, y: radii[1].1 },
    bottom_right: Radius { x: radii[2].0, y: radii[2].1 },
    bottom_left: Radius { x: radii[3].0, y: radii[3].1 },
  }
}

const card: Sides<Steps> = Sides { top: 0, right: 200, bottom: 100, left: 0 }

test "one crowded side shrinks every radius" {
  fitted = Outline.new(card, corners([(40, 150), (20, 10), (0, 0), (90, 50)]))
  expect fitted.radii == corners([(20, 75), (10, 5), (0, 0), (45, 25)])
}

test "an inner radius is the outer one less the border beside it" {
  outer = Outline.new(card, corners([(40, 30), (20, 10), (0, 0), (3, 50)]))
  inner = outer.inset(Sides { top: 1, right: 2, bottom: 3, left: 4 })
  expect inner.edges == Sides { top: 1, right: 198, bottom: 97, left: 4 }
  expect inner.radii == corners([(36, 29), (18, 9), (0, 0), (0, 47)])
}

test "opposite borders that are too wide meet in proportion" {
  outer = Outline.new(card, equal_corners(0, 0))
  expect outer.fit_widths(Sides { top: 100, right: 2, bottom: 200, left: 4 })
    == Sides { top: 33, right: 2, bottom: 67, left: 4 }
}

test "each corner is cut by its own curve" {
  shape = Outline.new(Sides { top: 0, right: 64, bottom: 32, left: 0 }, corners([
    (16, 16),
    (0, 0),
    (32, 16),
    (0, 9),
  ]))
  expect [0, 1, 2, 3].map(column => Int(shape.spans(0).coverage(column))) == [406, 512, 512, 512]
  expect [0, 1].all(column => shape.spans(1).coverage(column) == 512)
  expect 512 > shape.spans(1).coverage(2) > shape.spans(1).coverage(3) > 256
}
