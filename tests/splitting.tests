// A member that has gone far enough from its group, and has room, gets its own marker.

import offscreen { Blocked, Extent, Layout, Rect, place }
import ./helpers { drawn, targets_at }

const screen = Rect { width: 800, height: 600 }

// Each frame has the x of every target, which are all below the screen. Returns the last layout.
fn play_below(frames: [List<Int>], area: Rect) -> Layout {
  var layout = Layout.empty()
  for xs in frames {
    places: List<(Int, Int, Extent?)> = xs.map(x => (x, 848, none))
    layout = place(targets_at(places), screen, blocked: [Blocked.area(area)], previous: layout)
  }

  layout
}

test "a group behind a toolbar splits as far apart as it would elsewhere" {
  toolbar = Rect { x: 200, y: 550, width: 400, height: 50 }
  frames: List<List<Int>> = [[760, 760], [760, 700], [760, 460]]
  expect drawn(play_below(frames[..each(1, 2)], toolbar)) == ["36x36 at (622, 574)"]
  expect drawn(play_below(frames, toolbar)) == ["28x28 at (654, 574)", "28x28 at (622, 574)"]
}

test "a group behind a whole side splits, and queues on the next" {
  bottom = Rect { x: 0, y: 550, width: 800, height: 50 }
  expect drawn(play_below([[1_100, 1_100], [1_100, 460]], bottom))
    == ["28x28 at (774, 496)", "28x28 at (774, 528)"]
}
