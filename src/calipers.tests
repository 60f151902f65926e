import random

data Point { x: u8, y: u8 }

fn outline_of(calipers: Calipers, points: [Point]) -> Outline {
  var outline = empty_outline
  for point in points { calipers.add_run(edit outline, point.x, point.x, point.y) }
  outline
}

test "a bar measures the same across the row as down the rows" {
  calipers = Calipers(300, 400)
  var lying = empty_outline, standing = empty_outline
  calipers.add_run(edit lying, 10, 30, 7)
  for y in 0..=15 { calipers.add_run(edit standing, 10, 10, y) }

  // The end pixels are 6,000 apart, which grows by 0.5%, and each tip adds a diagonal of 501.
  expect calipers.measure(lying) == (7033, 1002) and calipers.measure(standing) == (7033, 1002)
}

test "two pieces merge into the outline of the whole" (left: List<Point>, right: List<Point>) {
  calipers = Calipers(100, 130)
  var merged = outline_of(calipers, left)
  merged.merge(outline_of(calipers, right))
  expect merged == outline_of(calipers, left + right)
}

test "the length is that of the farthest two pixels, or up to 0.6% more" (
  first: Point,
  rest: List<Point>,
  pixel_width: u16,
  row_height: u16,
) {
  points = [first] + rest
  var farthest = 0.0
  for a in points {
    for b in points {
      across = (F64(a.x) - F64(b.x)) * F64(pixel_width)
      down = (F64(a.y) - F64(b.y)) * F64(row_height)
      farthest = max(farthest, across.hypot(down))
    }
  }

  calipers = Calipers(pixel_width, row_height)
  (length, _) = calipers.measure(outline_of(calipers, points))
  expect farthest <= F64(length - 2 * calipers.pixel_diagonal) <= farthest * 1.006 + 1.0
}

test "an oval grain's size is between the least and the most that it measures, at any angle" (
  seed: Int,
) {
  var rng = random.new(seed)
  (pixel_width, row_height) = (rng.between(80, 150), rng.between(80, 150))
  (length, width) = (F64(rng.between(4000, 7500)), F64(rng.between(1600, 2400)))
  (angle, center_x, center_y) = (rng.float() * pi, 50.0 + rng.float(), 50.0 + rng.float())

  var points = List<Point>()
  for y in 0..100 {
    for x in 0..100 {
      (dx, dy) = ((F64(x) - center_x) * F64(pixel_width), (F64(y) - center_y) * F64(row_height))
      along = (dx * angle.cos() + dy * angle.sin()) / length
      aside = (dy * angle.cos() - dx * angle.sin()) / width
      if along.hypot(aside) <= 0.5 { points.push(Point { x: u8(x), y: u8(y) }) }
    }
  }

  calipers = Calipers(u16(pixel_width), u16(row_height))
  (measured_length, measured_width) = calipers.measure(outline_of(calipers, points))
  expect length <= F64(measured_length) <= length + 470.0
  expect width <= F64(measured_width) <= width + 610.0

  // The width is at its worst for a slim grain whose sides both just miss a line of pixels.
  (least_length, least_width) = calipers.least_size(measured_length, measured_width)
  expect length - 650.0 <= F64(least_length) <= length
  expect width - 870.0 <= F64(least_width) <= width
}

test "a grain measures the same in the last rows that fit as in the first" {
  calipers = Calipers(each(1, 65_535), each(1, 125, 65_535))
  var early = empty_outline, late = empty_outline
  for y in 0..3 {
    calipers.add_run(edit early, 0, 65_534, y)
    calipers.add_run(edit late, 0, 65_534, calipers.max_y - 2 + y)
  }

  expect calipers.measure(late) == calipers.measure(early)
}

// This is nearly 28 years, at 20,000 rows a second.
expect Calipers(100, 125).max_y == 17_578_125_000_000
