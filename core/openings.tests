import ./geometry { Rect }

// This rim's sides have 80 steps each. Away from the corners, step n of the top is at x = n + 10.
fn square_rim() -> Rim {
  Rim.new(Rect { width: 100, height: 100 }, 0, 10) else panic("the test's rim is too small")
}

fn around(zones: List<Bounds>) -> Openings {
  Openings.new(square_rim(), zones) else panic("the test's rim is all blocked")
}

// This covers steps 31 to 49.
const on_top = Bounds { left: 40, top: -5, right: 60, bottom: 5 }

test "an open step stays where it is, and may slide up to a blocked stretch" {
  expect around([on_top]).spot_near(25, 20, 0) == Spot { anchor: 25, detour: 0, low: 5, high: 30 }
}

test "a blocked step leaves by the nearer end" {
  openings = around([on_top])
  expect openings.spot_near(38, 5, 0) == Spot { anchor: 30, detour: -8, low: 25, high: 30 }
  expect openings.spot_near(43, 5, 0) == Spot { anchor: 50, detour: 7, low: 50, high: 55 }
}

test "a lean favors one way out" {
  expect around([on_top]).spot_near(38, 5, 6).anchor == 50
  expect around([on_top]).spot_near(42, 5, -6).anchor == 30
}

test "a spot's room carries on past step 0" {
  openings = around([on_top])
  expect openings.spot_near(2, 10, 0).low == -8
  expect openings.spot_near(318, 100, 0).high == 320 + 30
}

test "the way out of a blocked corner may cross step 0" {
  openings = around([Bounds { left: -5, top: -5, right: 70, bottom: 30 }])
  expect openings.spot_near(4, 0, 0) == Spot { anchor: 300, detour: -24, low: 300, high: 300 }
}

test "zones that touch or overlap make one stretch, in any order" {
  beside = Bounds { left: 59, top: -5, right: 75, bottom: 5 }
  zones: List<Bounds> = each([on_top, beside], [beside, on_top, on_top])
  expect around(zones).spot_near(52, 0, 0).anchor == 65
}

test "a zone that doesn't reach the rim blocks nothing" {
  inner = Bounds { left: 0, top: 0, right: 100, bottom: 100 }
  expect around([inner]).runs == [Span { start: 0, end: 320 }]
  expect Openings.new(square_rim(), [inner.grown(1)]) is none
}

type Edge = Int where -20 <= it <= 120

test "a spot is the nearest open step" (edges: List<(Edge, Edge, Edge, Edge)>) {
  rim = square_rim()
  zones = edges.map(((left, top, right, bottom)) => Bounds { left, top, right, bottom })
  var open = List<Int>()
  for step in 0..rim.length() {
    pixel = rim.pixel_at(step)
    is_blocked = zones.any(z => z.left < pixel.x < z.right and z.top < pixel.y < z.bottom)
    if not is_blocked { open.push(step) }
  }

  found = Openings.new(rim, zones)
  expect (found is none) == open.is_empty()
  openings = found else return
  for aim in 0..rim.length() by 7 {
    spot = openings.spot_near(aim, 0, 0)
    expect open.has(spot.anchor) and rim.wrap(aim + spot.detour) == spot.anchor
    expect open.all(step => rim.distance(aim, step) >= spot.detour.abs())
  }
}
