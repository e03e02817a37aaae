import ./geometry { Bounds, Rect }

// Each target is on the top side of the rim, at the given x. Returns each group's ids, which are
// the targets' places in the list.
fn groups_at(xs: [Int], style: Style = Style {}, zones: List<Bounds> = []) -> List<List<Int>> {
  rim = Rim.new(Rect { width: 800, height: 600 }, 0, 20) else panic("the rim is too small")
  openings = Openings.new(rim, zones) else panic("the rim is all blocked")
  targets = List.filled_by(xs.size, id => Target { id, x: F64(xs[id]), y: 0.0 })
  (groups, _) = gather(targets, openings, style, History {})
  groups.members.map(group => group.map(member => member.id))
}

test "targets within the merge distance share a marker" {
  expect groups_at([300, 320]) == [[0, 1]]
  expect groups_at([300, 321]) == [[0], [1]]
}

test "a target joins the nearer of two leaders" {
  expect groups_at([300, 330, 316, 314]) == [[0, 3], [1, 2]]
}

test "a row of close targets doesn't chain into one group" {
  expect groups_at([300, 315, 330, 345, 360]) == [[0, 1], [2, 3], [4]]
}

test "a target that would push a marker too far joins one instead" {
  expect groups_at([300, 330], Style { max_slide: 5 }) == [[0], [1]]
  expect groups_at([300, 330], Style { max_slide: 4 }) == [[0, 1]]
}

test "targets behind a blocked stretch queue at its end while there's room" {
  toolbar = Bounds { left: 200, top: -10, right: 700, bottom: 10 }
  expect groups_at([250, 400, 380], zones: [toolbar]) == [[0], [1, 2]]
  expect groups_at([250, 400, 300], zones: [toolbar]) == [[0, 2], [1]]
}
