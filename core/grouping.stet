// Decides which targets get a marker of their own, and which marker each of the others joins.
//
// Targets are taken from the most important down, so a marker's first member is its leader, and a
// target never loses its marker to a less important one.

import ./openings { Openings, Spot }
import ./rim { Rim }
import ./ring { Ring }
import ./style { Style }
import ./target { Target, is_ranked }

// The members of the marker at ring.spots[i] are members[i].
pub data Groups { ring: Ring, members: List<List<Target>> }

pub spec fn Groups.is_sound(self, openings: Openings) -> Bool {
  @ring.length == openings.rim.length()
    and @ring.radius == openings.rim.radius
    and @members.size == @ring.spots.size
    and (every spot in @ring.spots { openings.allows(spot) })
    and every group in @members { is_led_by_first(group) }
}

spec fn is_led_by_first(members: [Target]) -> Bool {
  members.size > 0 and every member in members { not member.outranks(members[0]) }
}

pub fn gather(ranked: [Target], openings: Openings, style: Style) -> Groups {
  proved require is_ranked(ranked)

  claim result.is_sound(openings)
  claim every target: Target {
    result.members.sum(group => group.count_of(target)) == ranked.count_of(target)
  }

  rim = openings.rim
  var ring = Ring.new(rim.length(), rim.radius), members = List<List<Target>>()
  for done, target in ranked {
    invariant ring.length == rim.length() and ring.radius == rim.radius
    invariant members.size == ring.spots.size
    invariant every spot in ring.spots { openings.allows(spot) }
    invariant every group in members { is_led_by_first(group) }
    invariant every group in members {
      every i in done..ranked.size { not ranked[i].outranks(group[0]) }
    }

    invariant every each: Target {
      members.sum(group => group.count_of(each)) == ranked[..done].count_of(each)
    }

    spot = openings.spot_near(rim.project(target.x, target.y), style.max_slide, 0)
    match seat(edit ring, rim, spot, style) {
      :leads(at) => members.insert(at, [target])
      :joins(at) => members[at].push(target)
    }
  }

  Groups { ring, members }
}

// Each holds an index in the ring.
type Seat = leads(Int) | joins(Int)

fn seat(edit ring: Ring, rim: Rim, spot: Spot, style: Style) -> Seat {
  nearest = nearest_marker(ring, rim, spot)
  is_crowded = nearest is some(at) and separation(rim, spot, ring.spots[at]) <= style.merge_distance
  if not is_crowded and ring.admit(spot, 0) is some(at) { return :leads(at) }
  :joins(nearest else panic("an empty ring has room for one marker"))
}

fn nearest_marker(ring: Ring, rim: Rim, spot: Spot) -> Int? {
  count = ring.spots.size
  if count == 0 { return none }
  ahead = ring.index_of(spot) % count
  behind = (ahead + count - 1) % count
  is_behind_nearer =
    separation(rim, spot, ring.spots[behind]) <= separation(rim, spot, ring.spots[ahead])
  if is_behind_nearer { behind } else { ahead }
}

// This compares where two targets were projected, and not where they were moved to. Otherwise all
// the targets behind a wide toolbar would count as being in one place.
fn separation(rim: Rim, a: Spot, b: Spot) -> Int {
  rim.distance(rim.wrap(a.anchor - a.detour), rim.wrap(b.anchor - b.detour))
}
