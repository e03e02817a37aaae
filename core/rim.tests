fn rim_of(width: Int, height: Int, radius: Int) -> Rim {
  Rim.new(Rect { width, height }, 0, radius) else panic("the test's rim is too small")
}

fn Rim.pixel_toward(self, x: F64, y: F64) -> (Int, Int) {
  pixel = @pixel_at(@project(@from_middle(x, y)))
  (pixel.x, pixel.y)
}

test "a track has to keep its opposite sides a marker apart" {
  expect Rim.new(Rect { width: 100, height: 25 }, 3, 10) is none
  expect Rim.new(Rect { width: 25, height: 100 }, 3, 10) is none
  expect Rim.new(Rect { width: 26, height: 26 }, 3, 10) is not none
}

test "a point is projected along the line from the middle" {
  rim = rim_of(400, 200, 10)
  expect rim.pixel_toward(300.0, -100.0) == (250, 0)
  expect rim.pixel_toward(600.0, 200.0) == (400, 150)
  expect rim.pixel_toward(100.0, 300.0) == (150, 200)
  expect rim.pixel_toward(-200.0, 0.0) == (0, 50)
}

test "a diagonal is projected onto its corner" {
  rim = rim_of(400, 200, 10)
  expect rim.pixel_toward(-200.0, -100.0) == (0, 0)
  expect rim.pixel_toward(600.0, -100.0) == (400, 0)
  expect rim.pixel_toward(600.0, 300.0) == (400, 200)
  expect rim.pixel_toward(-200.0, 300.0) == (0, 200)
}

test "the farthest points still have a direction" {
  rim = rim_of(2, 2, 1)
  expect rim.pixel_toward(F64.max_value(), F64.max_value()) == (2, 2)
  expect rim_of(400, 200, 10).pixel_toward(-F64.max_value(), 7.0) == (0, 100)
}

test "the loop has no jumps, and each step is projected onto itself" {
  rim = rim_of(each(10, 11, 19, 20, 21, 57), each(10, 13, 40), 5)
  for step in 0..rim.length() {
    here = rim.pixel_at(step)
    next = rim.pixel_at(step + 1)

    // A short leg with an odd length has one step of three pixels.
    expect 1 <= (here.x - next.x).abs() + (here.y - next.y).abs() <= 3
    expect rim.project(rim.from_middle(F64(here.x), F64(here.y))) == step
  }
}

test "distance is measured the shorter way around" {
  rim = rim_of(400, 200, 10)
  expect rim.distance(30, 10) == 20
  expect rim.distance(5, rim.length() - 5) == 10
}

test "the middle, which has no direction, is still projected onto the rim" {
  rim = rim_of(400, 200, 10)
  expect 0 <= rim.project(rim.from_middle(200.0, 100.0)) < rim.length()
}

test "the step that's near a step's own pixel is that step" {
  rim = Rim.new(Rect { x: -7, y: 3, width: each(92, 131, 200), height: each(93, 160) }, 26, 20)
    else panic("the rim is too small")
  for step in 0..rim.length() { expect rim.step_near(rim.pixel_at(step)) == step }
}
