// Decides which targets get a marker of their own, and which marker each of the others joins.
//
// Targets are taken from the most important down, so a marker's first member is its leader, and a
// target never loses its marker to a less important one.

import ./geometry { Length, Offset }
import ./holding { Pin }
import ./openings { Openings, Spot }
import ./queues { Queue, Spare, queue_to_split_in }
import ./rim { Rim }
import ./ring { Ring }
import ./sizing { SizeMemory, Sizing }
import ./step_back { Lag }
import ./style { Style }
import ./target { Target, is_ranked }
import ./tracking { Past, Sighting }

// What a frame leaves for the next to know about its targets. The map's keys are their ids.
pub data History { targets: Map<Int, Past> = Map(), sizes: SizeMemory = SizeMemory {} }

// The members of the marker at ring.spots[i] are members[i]. There's only a sizing if some target
// has a size, or is held.
pub data Groups { ring: Ring, sizing: Sizing?, members: List<List<Target>> }

pub spec fn Groups.is_sound(self, openings: Openings) -> Bool {
  @ring.length == openings.rim.length()
    and @ring.radius == openings.rim.radius
    and (every spot in @ring.spots { openings.allows(spot) })
    and @is_complete()
}

// Each marker has its members, in order, and its place in the sizing.
pub spec fn Groups.is_complete(self) -> Bool {
  @members.size == @ring.spots.size
    and are_in_step(@ring, @sizing)
    and every group in @members { group.size > 0 and is_ranked(group) }
}

spec fn are_in_step(ring: Ring, sizing: Sizing?) -> Bool {
  if sizing is some(sized) { sized.count() == ring.spots.size } else { true }
}

pub fn gather(
  ranked: [Target],
  openings: Openings,
  style: Style,
  previous: History,
  pin: Pin? = none,
) -> (Groups, History) {
  proved require is_ranked(ranked)

  claim result.0.is_sound(openings)
  claim every target: Target {
    result.0.members.sum(group => group.count_of(target)) == ranked.count_of(target)
  }

  rim = openings.rim
  var ring = Ring.new(rim.length(), rim.radius), members = List<List<Target>>()
  var pasts = Map<Int, Past>()
  pasts.reserve(ranked.size)

  needs_sizing = pin is not none or ranked.any(target => target.size is not none)
  var sizing: Sizing? = if needs_sizing {
    Sizing(openings, style, previous.sizes, pin)
  } else {
    none
  }

  // These are in the order of their aims. The ring's order can differ, where two have crossed
  // behind a blocked stretch and kept to their own ends of it.
  var leaders = List<Leader>()

  // For each of the previous frame's groups, by its leader's id, who now leads its most important
  // remaining member. That member is placed like a new target, and the others stick to it.
  var homes = Map<Int, Leader>()

  for done, target in ranked {
    invariant ring.length == rim.length() and ring.radius == rim.radius
    invariant members.size == ring.spots.size and are_in_step(ring, sizing)
    invariant if sizing is some(sized) { identical(sized.openings, openings) }
    invariant leaders.size == ring.spots.size and are_in_order(leaders, rim)
    invariant every leader in leaders { ring.spots.has(leader.spot) }
    invariant every _, leader in homes { ring.spots.has(leader.spot) }
    invariant every spot in ring.spots { openings.allows(spot) }
    invariant every group in members { group.size > 0 and is_ranked(group) }
    invariant every group in members {
      every member in group {
        every i in done..ranked.size { not ranked[i].outranks(member) }
      }
    }

    invariant every each: Target {
      members.sum(group => group.count_of(each)) == ranked[..done].count_of(each)
    }

    past: Past? = copy previous.targets.get(target.id)
    sighting = Sighting(target, past, openings, style, pin is not none)
    Sighting { aim, lag, spot, queue, .. } = sighting
    var candidate = Leader { id: target.id, aim, lag, spot, queue, old_group: past?.leader }
    home = if past is some(was) { homes.get(was.leader) } else { none }

    leader = match seat(edit ring, edit sizing, rim, target, candidate, leaders, home, style) {
      :leads(at) => {
        members.insert(at, [target])
        candidate.spot = ring.spots[at]
        leaders.insert(leaders.partition_point(other => other.aim < aim), candidate)
        candidate
      }
      :joins(host) => {
        members[marker_of(host, ring, members, needs_sizing)].push(target)
        host
      }
    }

    pasts[target.id] = sighting.remembered(leader.id)
    if past is some(was) and home is none { homes[was.leader] = leader }
  }

  history = History { targets: pasts, sizes: sizing?.memory else SizeMemory {} }
  (Groups { ring, sizing, members }, history)
}

// Returns the index of a leader's marker. Only a sizing makes spots that may tie in the order.
fn marker_of(leader: Leader, ring: Ring, members: [List<Target>], may_tie: Bool) -> Int {
  proved require ring.spots.has(leader.spot), members.size == ring.spots.size
  proved require every group in members { group.size > 0 }

  claim 0 <= result < members.size

  var at = ring.index_of(leader.spot)
  while may_tie and members[at][0].id != leader.id and at + 1 < members.size { at += 1 }
  at
}

// A target that has a marker, or may get one. Its aim is the step that it was projected to.
// Nearness goes by aims and not by anchors, or all the targets behind a wide toolbar would count as
// being in one place. `old_group` is the id of its leader in the previous frame. Once it leads, its
// spot is the one that it has in the ring.
data Leader { id: Int, aim: Offset, lag: Lag, spot: Spot, queue: Queue?, old_group: Int? }

// A target that leads has its marker's index in the ring.
type Seat = leads(Int) | joins(Leader)

// `home` leads the marker that the target's old group has, if it has one yet.
fn seat(
  edit ring: Ring,
  edit sizing: Sizing?,
  rim: Rim,
  target: Target,
  candidate: Leader,
  leaders: [Leader],
  home: Leader?,
  style: Style,
) -> Seat {
  proved require leaders.is_empty() == ring.spots.is_empty(),
    candidate.spot.low <= candidate.spot.high

  proved require are_in_order(leaders, rim), 0 <= candidate.aim < rim.length()
  proved require can_try(ring, sizing, candidate.spot)

  // A marker is never added within the merge distance of another.
  claim if result is :leads(_) {
    every leader in leaders {
      rim.distance(candidate.aim, leader.aim) > style.merge_distance
    }
  }

  // Only stickiness can keep a target from the nearest marker.
  claim if result is :joins(host) {
    every leader in leaders {
      rim.distance(candidate.aim, host.aim)
        <= max(rim.distance(candidate.aim, leader.aim), style.merge_distance) + style.stickiness
    }
  }

  // A member stays with its old group until it's the whole stickiness past the merge distance.
  claim if home is some(mate) and mate.old_group == candidate.old_group {
    if rim.distance(candidate.aim, mate.aim) <= style.merge_distance + style.stickiness {
      result is :joins(host) and host == mate
    }
  }

  aim = candidate.aim
  if home is some(host) {
    reach = style.merge_distance + pull_of(host, candidate, style)
    if rim.distance(aim, host.aim) <= reach { return :joins(host) }
  }

  nearest = nearest_leader(leaders, rim, aim)
    else return :leads(admit(edit ring, edit sizing, target, candidate, Spare {}) else never)

  least = rim.distance(aim, nearest.aim)
  var host = nearest
  if home is some(mate) and mate.old_group == candidate.old_group {
    if rim.distance(aim, mate.aim) <= least + style.stickiness { host = mate }
  }

  steps = if home is none { 0 } else { pull_of(host, candidate, style) }
  is_crowded = least <= style.merge_distance + steps
  if is_crowded { return :joins(host) }

  excused_queue = queue_to_split_in(candidate.queue, home?.queue, host.queue, style)
  spare = Spare { steps, excused_queue }
  :leads(admit(edit ring, edit sizing, target, candidate, spare) else return :joins(host))
}

spec fn can_try(ring: Ring, sizing: Sizing?, spot: Spot) -> Bool {
  are_in_step(ring, sizing)
    and if sizing is some(sized) {
      sized.openings.allows(spot) and spot.detour.abs() <= sized.openings.rim.length()
    } else {
      true
    }
}

fn admit(
  edit ring: Ring,
  edit sizing: Sizing?,
  target: Target,
  candidate: Leader,
  spare: Spare,
) -> Int? {
  proved require can_try(ring, sizing, candidate.spot)

  if edit sizing is some(sized) {
    return sized.admit(edit ring, target, candidate.spot, candidate.lag, spare)
  }

  ring.admit(candidate.spot, spare)
}

// How much more loosely a member of an old group is held to a leader than a new target would be.
// Someone from outside that group only gets half the stickiness. Then whether the member joins it
// or takes a marker of its own, the next frame can't undo that without a move of the other half.
fn pull_of(leader: Leader, member: Leader, style: Style) -> Length {
  if leader.old_group == member.old_group { style.stickiness } else { style.stickiness / 2 }
}

spec fn are_in_order(leaders: [Leader], rim: Rim) -> Bool {
  every j in 0..leaders.size {
    0 <= leaders[j].aim < rim.length() and every i in 0..j { leaders[i].aim <= leaders[j].aim }
  }
}

// A tie goes to the one that's counterclockwise.
fn nearest_leader(leaders: [Leader], rim: Rim, aim: Offset) -> Leader? {
  proved require are_in_order(leaders, rim), 0 <= aim < rim.length()

  claim (result is none) == leaders.is_empty()
  claim if result is some(nearest) {
    leaders.has(nearest) and every leader in leaders {
      rim.distance(aim, nearest.aim) <= rim.distance(aim, leader.aim)
    }
  }

  if leaders.is_empty() { return none }
  next = leaders.partition_point(leader => leader.aim < aim)
  behind = leaders[if next == 0 { leaders.size - 1 } else { next - 1 }]
  ahead = leaders[if next == leaders.size { 0 } else { next }]
  if rim.distance(aim, behind.aim) <= rim.distance(aim, ahead.aim) { behind } else { ahead }
}
