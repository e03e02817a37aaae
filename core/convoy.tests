import ./geometry { Rect }
import ./rim { Rim }
import ./spacing
import ./style { Style }

const label = Extent { width: 120, height: 36 }
const plain = Extent.square(36)

// The top side of this rim has 708 steps, and a lap has 2,432.
fn spread_of(markers: [(Step, Extent)], slide: Length = 200) -> List<Step> {
  rim = Rim.new(Rect { width: 800, height: 600 }, 26, 20) else panic("the rim is too small")
  berths = markers.map(((wish, room)) => {
    Berth { room, wish, low: wish - slide, high: wish + slide, bearing: wish, radius: 20 }
  })

  convoy = Convoy { course: Course { rim, style: Style {} }, berths }
  earliest = convoy.pushed(berths.map(berth => berth.low), :clockwise) else panic("they don't fit")
  convoy.spread(earliest)
}

test "labels take their width along the top, and their height down a side" {
  expect spread_of([(300, label), (380, label)]) == [278, 402]
  expect spread_of([(900, label), (930, label)]) == [895, 935]
  expect spread_of([(300, label), (340, plain)]) == [279, 361]
}

test "large markers meet across a corner, past a small one that's in it" {
  large = Extent.square(100)
  expect spread_of([(628, large), (708, plain), (788, large)]) == [592, 708, 823]
}

test "two labels go around the rim together without leaping" {
  apart = each(30, 100, 150)
  var last = spread_of([(0, label), (apart, label)])
  for step in 1..2_432 {
    next = spread_of([(step, label), (step + apart, label)])
    expect (next[0] - last[0]).abs() <= 4 and (next[1] - last[1]).abs() <= 4
    expect ((step - next[0]) - (next[1] - step - apart)).abs() <= 2
    last = next
  }
}

type Wish = Int where -200 <= it <= 200
type Wishes = List<Wish> where it.size <= 12

test "plain markers are spread just as they are without any large ones" (wishes: Wishes) {
  steps: List<Int> = wishes.sorted().map(wish => Int(wish))
  (low, high) = (steps.map(step => step - 240), steps.map(step => step + 240))
  expect spread_of(steps.map(step => (Step(step), plain)), 240).map(step => Int(step))
    == spacing.spread(steps, low, high, steps.map(_ => 20), 2_432)
}
