import random

data Point { x: u8, y: u8 }

fn outline_of(calipers: Calipers, points: [Point]) -> Outline {
  var outline = empty_outline
  for point in points { calipers.add_run(edit outline, point.x, point.x, point.y) }
  outline
}

test "a bar measures the same across the row as down the rows" {
  calipers = Calipers(300, 400)
  var lying = empty_outline, standing = empty_outline
  calipers.add_run(edit lying, 10, 30, 7)
  for y in 0..=15 { calipers.add_run(edit standing, 10, 10, y) }

  // The end pixels are 6,000 apart, which grows by 0.5%, and each tip adds a diagonal of 501.
  expect calipers.measure(lying) == (7033, 1002) and calipers.measure(standing) == (7033, 1002)
}

test "two pieces merge into the outline of the whole" (left: List<Point>, right: List<Point>) {
  calipers = Calipers(100, 130)
  var merged = outline_of(calipers, left)
  merged.merge(outline_of(calipers, right))
  expect merged == outline_of(calipers, left + right)
}

test "the length is that of the farthest two pixels, or up to 0.6% more" (
  first: Point,
  rest: List<Point>,
  pixel_width: u16,
  row_height: u16,
) {
  points = [first] + rest
  var farthest = 0.0
  for a in points {
    for b in points {
      across = (F64(a.x) - F64(b.x)) * F64(pixel_width)
      down = (F64(a.y) - F64(b.y)) * F64(row_height)
      farthest = max(farthest, across.hypot(down))
    }
  }

  calipers = Calipers(pixel_width, row_height)
  (length, _) = calipers.measure(outline_of(calipers, points))
  expect farthest <= F64(length - 2 * calipers.pixel_diagonal) <= farthest * 1.006 + 1.0
}

test "an oval grain's size is between the least and the most that it measures, at any angle" (
  seed: Int,
) {
  var rng = random.new(seed)
  (pixel_width, row_height) = (rng.between(80, 150), rng.between(80, 150))
  (length, width) = (F64(rng.between(4000, 7500)), F64(rng.between(1600, 2400)))
  (angle, center_x, center_y) = (rng.float() * pi, 50.0 + rng.float(), 50.0 + rng.float())

  var points = List<Point>()
  for y in 0..100 {
    for x in 0..100 {
      (dx, dy) = ((F64(x) - center_x) * F64(pixel_width), (F64(y) - center_y) * F64(row_height))
      along = (dx * angle.cos() + dy * angle.sin()) / length
      aside = (dy * angle.cos() - dx * angle.sin()) / width
      if along.hypot(aside) <= 0.5 { points.push(Point { x: u8(x), y: u8(y) }) }
    }
  }

  calipers = Calipers(u16(pixel_width), u16(row_height))
  (measured_length, measured_width) = calipers.measure(outline_of(calipers, points))
  expect length <= F64(measured_length) <= length + 470.0
  expect width <= F64(measured_width) <= width + 610.0

  // The width is at its worst for a slim grain whose sides both just miss a line of pixels.
  (least_length, least_width) = calipers.least_size(measured_length, measured_width)
  expect length - 650.0 <= F64(least_length) <= length
  expect width - 870.0 <= F64(least_width) <= width
}

// In micrometers, with its middle at (0, 0).
data Oval { length: F64, width: F64, angle: F64 }

// How far it reaches above and below its middle.
fn Oval.half_height(self) -> F64 { (@length * @angle.sin()).hypot(@width * @angle.cos()) / 2.0 }

// Where the level line at `y` enters it and leaves it.
fn Oval.chord(self, y: F64) -> (F64, F64)? {
  squared = @half_height().powi(2)
  if y * y > squared { return none }

  lean = (@length * @length - @width * @width) * @angle.sin() * @angle.cos() * y
  bulge = @length * @width * (squared - y * y).sqrt()
  ((lean - bulge) / (4.0 * squared), (lean + bulge) / (4.0 * squared))
}

// A pixel is rice if the oval comes within `blur` of a pixel of its center, across and down.
// Working out each row's run keeps this quick for tiny pixels.
fn least_size_of(oval: Oval, pixel: (u16, u16), blur: F64, edit rng: random.Rng) -> (Int, Int) {
  calipers = Calipers(pixel.0, pixel.1)
  (pixel_width, row_height) = (F64(pixel.0), F64(pixel.1))
  rows = whole(oval.half_height() / row_height) + 2
  (middle_x, middle_y) = (30_000.0 + rng.float(), F64(rows) + rng.float())

  var outline = empty_outline
  for row in 0..=2 * rows {
    for edge in [-blur, blur] {
      (left, right) = oval.chord((F64(row) + edge - middle_y) * row_height) else continue
      first = whole((middle_x + left / pixel_width - blur).ceil())
      last = whole(middle_x + right / pixel_width + blur)
      if first <= last { calipers.add_run(edit outline, u16(first), u16(last), row) }
    }
  }

  (length, width) = calipers.measure(outline)
  calipers.least_size(length, width)
}

fn whole(x: F64) -> Int { x.floor().to_int() else panic("x is a place in the picture") }

// The allowance for a large pixel would hide a slip in those for scale and slant. Those are all
// used up when an oval lies along one of the directions, or midway between two.
test "an oval's least size is never more than its true size, however slim it is or fine the camera" (
  seed: Int,
) {
  var rng = random.new(seed)
  finest = 4 << rng.below(6)
  pixel = (u16(rng.between(finest, 3 * finest)), u16(rng.between(finest, 3 * finest)))
  (length, width) = (rng.between(4000, 12_000), rng.between(1000, 3500))
  blur = [0.0, 0.5][rng.below(2)]
  hardest = List.filled_by(2 * directions, step => pi * F64(step) / F64(2 * directions))
  for angle in hardest + [rng.float() * pi] {
    oval = Oval { length: F64(length), width: F64(width), angle }
    (least_length, least_width) = least_size_of(oval, pixel, blur, edit rng)
    expect least_length <= length and least_width <= width

    // Or a picture that had lost the oval would pass.
    expect least_length >= length * 99 / 100 - 3 * (pixel.0 + pixel.1)
  }
}

test "a grain measures the same in the last rows that fit as in the first" {
  calipers = Calipers(each(1, 65_535), each(1, 125, 65_535))
  var early = empty_outline, late = empty_outline
  for y in 0..3 {
    calipers.add_run(edit early, 0, 65_534, y)
    calipers.add_run(edit late, 0, 65_534, calipers.max_y - 2 + y)
  }

  expect calipers.measure(late) == calipers.measure(early)
}

// This is nearly 28 years, at 20,000 rows a second.
expect Calipers(100, 125).max_y == 17_578_125_000_000
