// Searches for footholds. A route lists where each heel lands, beginning with the start.
//
// Every centimeter is tried as a foothold, in order, and keeps the cheapest way to arrive there. So
// the figure shortens its steps well before a toy, and never walks into a dead end.
import ./comfort { Landing, max_cost }
import ./marks { latest_mark }
import ./scene { Scene }

// The rule for one step: it goes forward, within reach, onto a safe foothold, and nothing on the
// way is further above the lower foot than the figure can lift a foot. It's stated from the
// floor, the toys and the leg, so it shares neither the skyline nor the limits with the search.
// It passes neither a mark nor the end.
pub spec fn is_step(scene: Scene, from: Int, to: Int) -> Bool {
  room = scene.room
  leg = scene.body.leg
  toe = to + scene.body.foot
  0 <= from < to
    and room.is_safe(to, toe)
    and to - from + (room.ground[to] - room.ground[from]).abs() <= leg * 6 / 5
    and room.is_clear_above(min(room.ground[from], room.ground[to]) + leg / 2, from, toe)
    and (if scene.end is some(end) { to <= end })
    and (every mark in scene.marks { not (from < mark.at < to) })
}

pub spec fn is_route(scene: Scene, heels: [Int]) -> Bool {
  heels.size > 0
    and heels[0] == scene.start
    and every i in 1..heels.size { is_step(scene, heels[i - 1], heels[i]) }
}

// A foothold from which no step leads onward.
pub spec fn is_dead_end(scene: Scene, heel: Int) -> Bool {
  scene.room.is_safe(heel, heel + scene.body.foot)
    and every to in 0..scene.room.ground.size { not is_step(scene, heel, to) }
}

// The last step of the cheapest route to a foothold, and that route's cost.
data Arrival { from: Int, cost: Int }

// Every arrival, but for the start's, is by an allowed step from a foothold that was reached.
spec fn is_sound(scene: Scene, arrivals: [Arrival?]) -> Bool {
  every to in 0..arrivals.size {
    if to != scene.start and arrivals[to] is some(arrival) {
      is_step(scene, arrival.from, to) and arrivals[arrival.from] is not none
    }
  }
}

// The start was reached, and so was every foothold that's a step from one that was.
spec fn is_complete(scene: Scene, arrivals: [Arrival?]) -> Bool {
  (if scene.start < arrivals.size { arrivals[scene.start] is not none })
    and every to in 0..arrivals.size {
      every from in 0..to {
        if arrivals[from] is not none and is_step(scene, from, to) { arrivals[to] is not none }
      }
    }
}

// A route takes at most one step for each centimeter.
spec fn has_bounded_costs(arrivals: [Arrival?]) -> Bool {
  every to in 0..arrivals.size {
    if arrivals[to] is some(arrival) { 0 <= arrival.cost <= to * max_cost }
  }
}

proof fn reaches_every_route(scene: Scene, arrivals: [Arrival?], heels: [Int], index: Int) {
  require arrivals.size == scene.room.ground.size and is_complete(scene, arrivals)
  require is_route(scene, heels) and 0 <= index < heels.size
  claim 0 <= heels[index] < arrivals.size and arrivals[heels[index]] is not none

  if index > 0 { reaches_every_route(scene, arrivals, heels, index - 1) }
}

// Returns the most comfortable of the routes that go furthest.
pub fn find_route(scene: Scene) -> List<Int> {
  claim is_route(scene, result) and is_dead_end(scene, result[result.size - 1])
  claim every heel in result { scene.room.is_safe(heel, heel + scene.body.foot) }
  claim every other: [Int] {
    if is_route(scene, other) { other[other.size - 1] <= result[result.size - 1] }
  }

  arrivals = explore(scene)
  furthest = arrivals.find_last_where(arrival => arrival is not none)
    else panic("the start is always reached")
  prove every other: [Int] {
    if is_route(scene, other) { other[other.size - 1] <= furthest }
  } by {
    if is_route(scene, other) { reaches_every_route(scene, arrivals, other, other.size - 1) }
  }

  trace_back(scene, arrivals, furthest)
}

// Returns the cheapest arrival at each position, or none if no route gets there.
fn explore(scene: Scene) -> List<Arrival?> {
  claim result.size == scene.room.length()
  claim is_sound(scene, result) and is_complete(scene, result)

  var arrivals = List<Arrival?>()
  for heel in 0..scene.room.length() {
    // Steps only go forward, so a position is settled once those before it are.
    invariant arrivals.size == heel and is_sound(scene, arrivals) and is_complete(scene, arrivals)

    arrivals.push(
      if heel == scene.start {
        Arrival { from: heel, cost: 0 }
      } else {
        cheapest_arrival(scene, arrivals)
      }
    )
  }

  arrivals
}

// Finds the cheapest arrival at the position just after those in `earlier`.
fn cheapest_arrival(scene: Scene, earlier: [Arrival?]) -> Arrival? {
  proved require has_bounded_costs(earlier)
  claim if result is some(arrival) { 0 <= arrival.cost <= earlier.size * max_cost }
  claim if result is some(arrival) {
    is_step(scene, arrival.from, earlier.size) and earlier[arrival.from] is not none
  }

  claim if result is none {
    every from in 0..earlier.size {
      earlier[from] is none or not is_step(scene, from, earlier.size)
    }
  }

  room = scene.room
  to = earlier.size
  if to > scene.finish() or not room.is_foothold(to, to + scene.body.foot) { return none }

  landing = Landing(scene, to)
  last_required = latest_mark(scene.marks, to - 1)?.at else 0
  var best: Arrival? = none, top = room.highest(to, to + scene.body.foot)
  for from in reverse max(to - scene.body.reach(), last_required)..to {
    invariant room.is_highest(top, from, to + scene.body.foot)

    invariant if best is none {
      every tried in from..to { earlier[tried] is none or not is_step(scene, tried, to) }
    }

    top = max(top, room.skyline[from])
    before = earlier[from] else continue
    if to - from + (room.ground[to] - room.ground[from]).abs() > scene.body.reach() { continue }
    if top > min(room.ground[from], room.ground[to]) + scene.body.lift() { continue }

    cost = before.cost + landing.cost_from(from, room.ground[from])
    if best is some(rival) and rival.cost <= cost { continue }
    best = Arrival { from, cost }
  }

  best
}

fn trace_back(scene: Scene, arrivals: [Arrival?], end: Int) -> List<Int> {
  proved require is_sound(scene, arrivals)
  proved require 0 <= end < arrivals.size and arrivals[end] is not none
  claim is_route(scene, result) and result[result.size - 1] == end

  var heels: List<Int> = [end], heel = end
  while heel != scene.start {
    invariant heels.size > 0 and heels[0] == end and heels[heels.size - 1] == heel
    invariant every i in 1..heels.size { is_step(scene, heels[i], heels[i - 1]) }

    arrival = arrivals[heel] else panic("a step only comes from a foothold that was reached")
    heel = arrival.from
    heels.push(heel)
  }

  heels.reversed()
}
