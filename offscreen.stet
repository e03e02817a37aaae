// Places markers around a viewport's rim for the targets outside it. Markers slide around corners
// and blocked areas, and merge when they crowd together.

pub module

// This is called on every frame, so a panic would end the user's program.
must not panic

part parts/arranging, parts/definitions, parts/frame, parts/held, parts/lone, parts/markers

import ./core/blocked as blocking { is_unblocked, zones_around }
import ./core/course { Course }
import ./core/geometry { Bounds, are_apart, is_near_origin }
import ./core/grouping { Groups, History, gather }
import ./core/holding { Hold, Pin }
import ./core/niches { Niche, exact_fits, nearest_pixel }
import ./core/openings { Openings, is_open, open_pixels }
import ./core/rim { Rim, apart_on_screen, clockwise_on_screen }
import ./core/seating { Seating, Stand }
import ./core/spacing { all_pairs_are_spaced }
import ./core/style as styles
import ./core/target as targeting { is_ranked, rank_off_screen }
import ./core/tracking { trail }

pub type Blocked = blocking.Blocked
pub type Coordinate = geometry.Coordinate
pub type Extent = styles.Extent
pub type Length = geometry.Length
pub type MarkerSize = styles.MarkerSize
pub type Pixel = geometry.Pixel
pub type Rect = geometry.Rect
pub type Side = blocking.Side
pub type Stretch = blocking.Stretch
pub type Style = styles.Style
pub type Target = targeting.Target

// A rectangle to draw, with an arrow that points at its leader.
pub data Marker {
  center: Pixel,

  // The width of the largest square that fits in the marker, which is all of a plain one.
  size: Int,

  // From the center to the leader, in radians. 0 is to the right, and it grows clockwise.
  angle: F64,

  // How far the leader is beyond the viewport's edge, in pixels.
  distance: F64,

  // The most important comes first.
  members: List<Target>,

  // The size that the marker has from its leader, or none if it's a plain square.
  own_size: Extent? = none,

  // Whether it's a plain square because the size that its leader asked for didn't fit.
  is_shrunk: Bool = false,
} where members.size > 0

pub fn Marker.width(self) -> Int { @own_size?.width else @size }

pub fn Marker.height(self) -> Int { @own_size?.height else @size }

// The marker's most important member.
pub fn Marker.leader(self) -> Target { @members[0] }

// The markers are in clockwise order, starting near the top left corner.
pub type Layout {
  pub readonly markers: List<Marker>,

  // The rest is what the next frame needs to know about this one.
  viewport: Rect = Rect { width: 0, height: 0 },
  history: History = History {},
  arrangement: Arrangement = :unseated,
}
  claim if @arrangement.seating() is some(seating) { seating.steps.size == @markers.size }
  claim every marker in @markers { is_near_origin(marker.center, 1 << 33) }

// How a frame's markers came to stand where they do.
type Arrangement =
  // They're at steps of the rim.
  | seated(Seating)
  // They're at steps of the rim, around one that had to be pinned to hold it.
  | pinned(Seating, Pin)
  // There's one marker, which had to choose among exact fits.
  | in_niche(Niche)
  // There are no markers, or just one that's held where the rim has no open step.
  | unseated

spec fn Arrangement.seating(self) -> Seating? {
  match self {
    :seated(seating) | :pinned(seating, _) => seating
    :in_niche(_) | :unseated => none
  }
}

// The layout to start from, before the first frame.
pub fn Layout.empty() -> Layout { Layout { markers: [] } }

// The first two hold a target's id.
pub type Problem = duplicate_id(Int) | not_finite(Int) | no_room

Problem is Shown {
  fn text(self) -> Text {
    match self {
      :duplicate_id(id) => "more than one target has the id {id}"
      :not_finite(id) => "the position of target {id} isn't finite"
      :no_room => "the viewport's rim has no room for a marker"
    }
  }
}

// Returns markers for the targets that are outside the viewport. Pass the last frame's result as
// `previous`, or groups will flicker as their targets move.
//
// If the target whose id is `held` led a marker in `previous` and still leads one, then that marker
// keeps its center, unless something blocks it or more important markers can't give way enough. If
// it asks for more room than there is, it may move by up to half of what it grew.
//
// It fails with `no_room` if a marker is needed, and either the whole rim is blocked or the
// viewport inside its margin is less than about two markers wide or high.
pub fn place(
  targets: [Target],
  viewport: Rect,
  style: Style = Style {},
  blocked: [Blocked] = [],
  previous: Layout = Layout.empty(),
  held: Int? = none,
) -> Layout fails Problem {
  spec is_marker_needed = any target in targets { not is_in_view(target, viewport) }
  spec is_stuck = is_marker_needed and not has_room(viewport, style, blocked)

  claim never panics
  claim terminates

  // It fails exactly when it has to, and the reason that it gives is true.
  claim fails == (is_stuck or not are_valid(targets))
  claim if fails :no_room { is_stuck }
  claim if fails :duplicate_id(id) { targets.count(target => target.id == id) > 1 }
  claim if fails :not_finite(id) {
    any target in targets { target.id == id and not is_finite(target) }
  }

  // Each off-screen target belongs to exactly one marker, and nothing else belongs to any.
  claim if succeeds {
    every target: Target {
      result.markers.sum(marker => marker.members.count_of(target))
        == if targets.count_of(target) > 0 and not is_in_view(target, viewport) { 1 } else { 0 }
    }
  }

  // Markers have the sizes that were asked for, and at those sizes they overlap nothing.
  claim if succeeds {
    every marker in result.markers { has_right_size(marker, style) }
  }

  claim if succeeds { are_all_apart(result.markers, style.gap) }
  claim if succeeds {
    every marker in result.markers { avoids_all(marker, blocked, viewport, style) }
  }

  claim if succeeds {
    every marker in result.markers { is_inside(marker, viewport, style.margin) }
  }

  // Markers stay on the rim, and are listed in the order that they're met going around it. One
  // that's held still may have left the rim, if its size or the viewport has changed.
  claim if succeeds {
    every marker in result.markers {
      stands_on_rim(marker, viewport, style)
        or is_held_still(marker, held, previous, viewport, style)
    }
  }

  claim if succeeds {
    are_clockwise(result.markers, viewport, style)
      or (holds_still(result, held, previous, viewport, style)
        and are_clockwise_but(result.markers, viewport, style, held))
  }

  claim if succeeds {
    every marker in result.markers {
      is_most_important_first(marker.members)
        and points_at_leader(marker)
        and measures_to_leader(marker, viewport)
    }
  }

  // This is only here to prove `holds_or_changes_nothing`, which is the one for callers to use.
  // That compares two calls of `place`, and the prover won't look inside a function this large. So
  // it has to be told that unless a marker is held in place, the layout doesn't depend on `held`.
  claim if succeeds and not holds_still(result, held, previous, viewport, style) {
    off_screen = rank_off_screen(targets, viewport)
    if off_screen.is_empty() {
      identical(result, Layout.empty())
    } else {
      Frame.new(off_screen, viewport, style, blocked, previous) is some(same)
        and same.lay_out() is some(free)
        and identical(result, free)
    }
  }

  // The next frame compares its viewport with this one.
  claim if succeeds { result.markers.is_empty() or result.was_placed_in(viewport) }

  check_targets(targets)
  ranked = rank_off_screen(targets, viewport)
  if ranked.is_empty() { return Layout.empty() }

  frame = Frame.new(ranked, viewport, style, blocked, previous) else fail :no_room
  unheld = frame.lay_out() else fail :no_room
  id = held else return unheld
  frame.hold(id, unheld) else unheld
}

// A held marker stays under the pointer, or else the call gives just what it would with nothing
// held.
pub proof fn holds_or_changes_nothing(
  targets: [Target],
  viewport: Rect,
  style: Style,
  blocked: [Blocked],
  previous: Layout,
  held: Int?,
) {
  claim if place(targets, viewport, style, blocked, previous, held) returns layout {
    holds_still(layout, held, previous, viewport, style)
      or identical(layout, place(targets, viewport, style, blocked, previous))
  }
}

fn check_targets(targets: [Target]) fails Problem {
  claim succeeds == are_valid(targets)
  claim never fails :no_room
  claim if fails :duplicate_id(id) { targets.count(target => target.id == id) > 1 }
  claim if fails :not_finite(id) {
    any target in targets { target.id == id and not is_finite(target) }
  }

  claim if succeeds {
    every target: Target { targets.count_of(target) <= 1 }
  }

  var ids = Set<Int>()
  ids.reserve(targets.size)
  for done, target in targets {
    invariant are_valid(targets[..done])

    invariant every id: Int {
      targets[..done].count(each => each.id == id) == Int(ids.has(id))
    }

    if not (target.x.is_finite() and target.y.is_finite()) { fail :not_finite(target.id) }
    if ids.has(target.id) { fail :duplicate_id(target.id) }
    ids.add(target.id)
  }
}
