// Decides which targets get a marker of their own, and which marker each of the others joins.
//
// Targets are taken from the most important down, so a marker's first member is its leader, and a
// target never loses its marker to a less important one.

import ./openings { Openings, Spot }
import ./rim { Rim }
import ./ring { Ring }
import ./style { Style }
import ./target { Target, is_ranked }

// What the next frame needs to know about a target: its leader's id, and its spot's detour.
pub data Past { leader: Int, detour: Int }

// The members of the marker at ring.spots[i] are members[i]. The memory's keys are targets' ids.
pub data Groups { ring: Ring, members: List<List<Target>>, memory: Map<Int, Past> }

pub spec fn Groups.is_sound(self, openings: Openings) -> Bool {
  @ring.length == openings.rim.length()
    and @ring.radius == openings.rim.radius
    and @members.size == @ring.spots.size
    and (every spot in @ring.spots { openings.allows(spot) })
    and every group in @members { group.size > 0 and is_ranked(group) }
}

pub fn gather(
  ranked: [Target],
  openings: Openings,
  style: Style,
  previous: Map<Int, Past>,
) -> Groups {
  proved require is_ranked(ranked)

  claim result.is_sound(openings)
  claim every target: Target {
    result.members.sum(group => group.count_of(target)) == ranked.count_of(target)
  }

  rim = openings.rim
  var ring = Ring.new(rim.length(), rim.radius), members = List<List<Target>>()
  var memory = Map<Int, Past>()

  // For each of the previous frame's groups, by its leader's id, the marker that its most important
  // remaining member now has. That member is placed like a new target, and the others stick to it.
  var homes = Map<Int, Spot>()

  for done, target in ranked {
    invariant ring.length == rim.length() and ring.radius == rim.radius
    invariant members.size == ring.spots.size
    invariant every spot in ring.spots { openings.allows(spot) }
    invariant every group in members { group.size > 0 and is_ranked(group) }
    invariant every group in members {
      every member in group {
        every i in done..ranked.size { not ranked[i].outranks(member) }
      }
    }

    invariant every each: Target {
      members.sum(group => group.count_of(each)) == ranked[..done].count_of(each)
    }

    past = previous.get(target.id)

    // Moving a step changes both ways out of a stretch, so the difference changes by two.
    lean = 2 * style.stickiness * (past?.detour else 0).sign()
    spot = openings.spot_near(rim.project(target.x, target.y), style.max_slide, lean)
    home = if past is some(was) {
      homes.get(was.leader).map(each => ring.index_of(each))
    } else {
      none
    }

    at = match seat(edit ring, rim, spot, home, style) {
      :leads(index) => {
        members.insert(index, [target])
        index
      }
      :joins(index) => {
        members[index].push(target)
        index
      }
    }

    memory[target.id] = Past { leader: members[at][0].id, detour: spot.detour }
    if past is some(was) and home is none { homes[was.leader] = ring.spots[at] }
  }

  Groups { ring, members, memory }
}

// Each holds an index in the ring.
type Seat = leads(Int) | joins(Int)

// `home` is the marker that the target's old group has, if it has one yet. Whatever would keep a
// target in that group is tested more loosely, by the style's stickiness, than what put it there.
fn seat(edit ring: Ring, rim: Rim, spot: Spot, home: Int?, style: Style) -> Seat {
  spare = if home is none { 0 } else { style.stickiness }
  reach = style.merge_distance + spare
  if home is some(at) and separation(rim, spot, ring.spots[at]) <= reach { return :joins(at) }

  nearest = nearest_marker(ring, rim, spot)
  is_crowded = nearest is some(at) and separation(rim, spot, ring.spots[at]) <= reach
  if not is_crowded and ring.admit(spot, spare) is some(at) { return :leads(at) }

  rival = nearest else panic("an empty ring has room for one marker")
  limit = separation(rim, spot, ring.spots[rival]) + spare
  if home is some(at) and separation(rim, spot, ring.spots[at]) <= limit { return :joins(at) }
  :joins(rival)
}

fn nearest_marker(ring: Ring, rim: Rim, spot: Spot) -> Int? {
  count = ring.spots.size
  if count == 0 { return none }
  ahead = ring.index_of(spot) % count
  behind = (ahead + count - 1) % count
  is_behind_nearer =
    separation(rim, spot, ring.spots[behind]) <= separation(rim, spot, ring.spots[ahead])
  if is_behind_nearer { behind } else { ahead }
}

// This compares where two targets were projected, and not where they were moved to. Otherwise all
// the targets behind a wide toolbar would count as being in one place.
fn separation(rim: Rim, a: Spot, b: Spot) -> Int {
  rim.distance(rim.wrap(a.anchor - a.detour), rim.wrap(b.anchor - b.detour))
}
