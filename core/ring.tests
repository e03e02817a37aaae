fn spot_at(anchor: Int, slide: Int) -> Spot {
  Spot { anchor, detour: 0, low: anchor - slide, high: anchor + slide }
}

test "markers are kept in clockwise order" {
  var ring = Ring.new(100, 5)
  expect [60, 20, 40].map(anchor => ring.admit(spot_at(anchor, 0), Spare {})) == [0, 0, 1]
  expect ring.spread([5, 5, 5]) == [20, 40, 60]
}

test "a marker gets in only if its neighbors can make way" {
  var ring = Ring.new(100, 5)
  expect ring.admit(spot_at(99, 3), Spare {}) == 0
  expect ring.admit(spot_at(2, 3), Spare {}) is none
  expect ring.admit(spot_at(3, 3), Spare { steps: 1 }) is none
  expect ring.admit(spot_at(3, 3), Spare {}) == 0
  expect ring.spread([5, 5]) == [6, 96]
  expect ring.spread([3, 3]) == [4, 98]
}

test "a full loop takes no more, however far its markers may slide" {
  var ring = Ring.new(39, 5)
  expect [0, 1, 2, 3].map(anchor => ring.admit(spot_at(anchor, 39), Spare {})) == [0, 1, 2, none]
}

test "markers that leave a stretch by the same end keep the order of their aims" {
  var ring = Ring.new(100, 5)
  expect ring.admit(Spot { anchor: 50, detour: -2, low: 20, high: 50 }, Spare {}) == 0
  expect ring.admit(Spot { anchor: 50, detour: -9, low: 20, high: 50 }, Spare {}) == 1
  expect ring.spread([5, 5]) == [40, 50]
}

// Tries every step for the first marker, and packs the others in behind it. Marker i has to be
// pitches[i] steps before the next.
fn can_be_spaced(spots: [Spot], length: Int, pitches: [Int]) -> Bool {
  for first in spots[0].low..=spots[0].high {
    var step = first, fits = true
    for i, spot in spots[1..] {
      step = max(step + pitches[i], spot.low)
      if step > spot.high { fits = false }
    }

    if fits and step + pitches[spots.size - 1] <= first + length { return true }
  }

  false
}

type Anchor = Int where 0 <= it < 60
type Slide = Int where 0 <= it <= 20

test "a marker is turned down only if there's no way to fit it" (
  wanted: List<(Anchor, Slide, Slide)>,
) {
  var ring = Ring.new(60, 5)
  for (anchor, back, forth) in wanted {
    spot = Spot { anchor, detour: 0, low: anchor - back, high: anchor + forth }
    var spots = copy ring.spots
    spots.insert(ring.index_of(spot), spot)
    expect (ring.admit(spot, Spare {}) is not none) == can_be_spaced(spots, 60, spots.map(_ => 10))
  }
}

type Steps = Int where 0 <= it <= 8

test "a marker gets in with room to spare exactly if there's a way to leave it that much" (
  wanted: List<(Anchor, Slide, Slide, Steps)>,
) {
  var ring = Ring.new(60, 5)
  for (anchor, back, forth, spare) in wanted {
    spot = Spot { anchor, detour: 0, low: anchor - back, high: anchor + forth }
    at = ring.index_of(spot)
    var spots = copy ring.spots
    spots.insert(at, spot)
    pitches = List.filled_by(spots.size, i => {
      if i == at or (i + 1) % spots.size == at { 10 + spare } else { 10 }
    })

    expect (ring.admit(spot, Spare { steps: spare }) is not none)
      == can_be_spaced(spots, 60, pitches)
  }
}
