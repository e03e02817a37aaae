import ./geometry { Bounds, Rect }

// This rim has 320 steps, of which 31 to 49 are blocked.
fn openings() -> Openings {
  rim = Rim.new(Rect { width: 100, height: 100 }, 0, 10) else panic("the rim is too small")
  Openings.new(rim, [Bounds { left: 40, top: -5, right: 60, bottom: 5 }])
    else panic("the rim is all blocked")
}

test "the first and last keys at an anchor are outside all that leave a stretch there" {
  rim = openings().rim
  key = OrderKey(openings().spot_near(each(30..=50), 0, each(-320, 0, 320)))
  (first, last) = (OrderKey.first_at(key.anchor, rim), OrderKey.last_at(key.anchor, rim))
  expect first.is_before(key) and key.is_before(key.next(rim)) and key.is_before(last)
  expect last.next(rim) == last and last.is_before(OrderKey.first_at(key.anchor + 1, rim))
}

test "a lag moves a key's aim, but keeps its anchor in the same opening, in any lap" {
  laps = each(-320, 0, 320)
  (anchor, detour, lag, expected) = each(
    (20, 0, 3, (23, 0)),
    (29, 0, 3, (30, -2)),
    (30, -1, -3, (28, 0)),
    (50, 9, -3, (50, 12)),
    (1, 0, -3, (-2, 0)),
  )

  expect OrderKey { anchor: anchor + laps, detour }.lagged(lag, openings())
    == OrderKey { anchor: expected.0 + laps, detour: expected.1 }
}
