// Finds the shortest and the longest route through a flow, or else a route that never ends.
import ./flow { Flow, Route, has_repeat, passes }
import ./ordering

pub data Timed { seconds: Size, stops: List<Size> }
pub type Timing = ends(shortest: Timed, longest: Timed) | loops(List<Size>)

pub spec fn Timed.is_interview(self, flow: Flow) -> Bool {
  flow.is_route(@stops, 0, flow.nodes.size) and @seconds == flow.seconds_along(@stops)
}

pub fn measure(flow: Flow) -> Timing {
  // It finds a loop just when there is one.
  claim (result is :ends(_, _)) == flow.every_route_ends()
  claim if result is :loops(route) { flow.starts_an_interview(route) and has_repeat(route) }
  claim if result is :loops(route) { passes(route, route[route.size - 1]) }

  // Both routes can be taken, in the time that's given, and every other is between them.
  claim if result is :ends(shortest, longest) {
    shortest.is_interview(flow) and longest.is_interview(flow)
  }

  claim if result is :ends(shortest, longest) {
    every route: Route {
      if flow.is_route(route.stops, 0, flow.nodes.size) {
        shortest.seconds <= flow.seconds_along(route.stops) <= longest.seconds
      }
    }
  }

  order = match ordering.sort(flow) {
    :sorted(sorted) => sorted
    :loops(route) => return :loops(route)
  }

  (quickest, slowest) = (plan(flow, order, :shortest), plan(flow, order, :longest))
  prove every route: Route {
    if flow.is_route(route.stops, 0, flow.nodes.size) {
      seconds_left(quickest, 0) <= flow.seconds_along(route.stops) <= seconds_left(slowest, 0)
    }
  } by {
    is_no_better(flow, :shortest, quickest, route.stops, route.stops.size - 1)
    is_no_better(flow, :longest, slowest, route.stops, route.stops.size - 1)
  }

  :ends(follow(flow, :shortest, quickest), follow(flow, :longest, slowest))
}

// ## Plans
// A plan has a leg for each stop from which every route ends, and none for the others.

type Goal = shortest | longest

// The time from a stop to the end, and the stop that comes next on the way.
data Leg { seconds: Size, next: Size }

fn Goal.prefers(self, a: Size, b: Size) -> Bool {
  if self == :shortest { a < b } else { a > b }
}

spec fn has_leg(legs: [Leg?], stop: Int) -> Bool {
  0 <= stop < legs.size and legs[stop] is not none
}

spec fn seconds_left(legs: [Leg?], stop: Int) -> Int {
  if 0 <= stop < legs.size and legs[stop] is some(leg) { leg.seconds } else { 0 }
}

spec fn is_as_good(goal: Goal, a: Int, b: Int) -> Bool {
  if goal == :shortest { a <= b } else { a >= b }
}

spec fn is_best_leg(flow: Flow, goal: Goal, legs: [Leg?], from: Int, leg: Leg) -> Bool {
  flow.links(from, leg.next)
    and leg.seconds == flow.seconds_at(from) + seconds_left(legs, leg.next)
    and every next in flow.nodes[from].exits {
      has_leg(legs, next)
        and is_as_good(goal, seconds_left(legs, leg.next), seconds_left(legs, next))
    }
}

spec fn has_best_legs(flow: Flow, goal: Goal, legs: [Leg?]) -> Bool {
  legs.size == flow.nodes.size + 1
    and has_leg(legs, flow.nodes.size)
    and seconds_left(legs, flow.nodes.size) == 0
    and every from in 0..flow.nodes.size {
      if legs[from] is some(leg) { is_best_leg(flow, goal, legs, from, leg) }
    }
}

// Works back from the end.
fn plan(flow: Flow, order: [Size], goal: Goal) -> List<Leg?> {
  claim has_best_legs(flow, goal, result)

  var legs: List<Leg?> = List.filled(flow.end() + 1, none)
  legs[flow.end()] = Leg { seconds: 0, next: flow.end() }
  for from in order { legs[from] = best_leg(flow, goal, legs, from) }
  legs
}

// Of exits that tie, it takes the first.
fn best_leg(flow: Flow, goal: Goal, legs: [Leg?], from: Size) -> Leg? {
  require from < flow.nodes.size and legs.size == flow.nodes.size + 1
  claim if result is some(leg) { is_best_leg(flow, goal, legs, from, leg) }
  claim if result is none {
    any next in flow.nodes[from].exits { not has_leg(legs, next) }
  }

  node = flow.nodes[from]
  var best = Leg { seconds: (try legs[node.exits[0]]).seconds, next: node.exits[0] }
  for next in node.exits {
    seconds = (try legs[next]).seconds
    if goal.prefers(seconds, best.seconds) { best = Leg { seconds, next } }
  }

  Leg { seconds: node.seconds + best.seconds, next: best.next }
}

fn follow(flow: Flow, goal: Goal, legs: [Leg?]) -> Timed {
  proved require has_best_legs(flow, goal, legs) and has_leg(legs, 0)
  claim result.is_interview(flow) and result.seconds == seconds_left(legs, 0)

  var stops: List<Size> = [0], at: Size = 0
  while at != flow.end() {
    invariant has_leg(legs, at) and flow.is_route(stops, 0, at)
    invariant flow.seconds_along(stops) - flow.seconds_at(at) + seconds_left(legs, at)
      == seconds_left(legs, 0)

    at = (legs[at] else panic("a leg leads to a stop that has one")).next
    stops.push(at)
  }

  Timed { seconds: (legs[0] else panic("the first question has a leg")).seconds, stops }
}

// ## Lemmas

// No route's first steps, with the plan's best from there on, beat the plan.
proof fn is_no_better(flow: Flow, goal: Goal, legs: [Leg?], route: [Size], steps: Int) {
  require has_best_legs(flow, goal, legs) and has_leg(legs, 0)
  require 0 <= steps < route.size and flow.starts_an_interview(route)
  claim has_leg(legs, route[steps])
  claim is_as_good(
    goal,
    seconds_left(legs, 0),
    flow.seconds_along(route[..steps]) + seconds_left(legs, route[steps]),
  )
  decreases steps

  if steps > 0 { is_no_better(flow, goal, legs, route, steps - 1) }
}
