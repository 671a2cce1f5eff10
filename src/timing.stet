// Finds the shortest and the longest route that some responses give.
import ./flow { Flow, Given, Route, Step }
import ./situations { Situations }

pub data Timed { seconds: Size, stops: List<Size> }
pub type Goal = shortest | longest

pub spec fn Timed.is_interview(self, flow: Flow) -> Bool {
  flow.can_take(@stops, flow.nodes.size) and @seconds == flow.seconds_along(@stops)
}

pub spec fn is_as_good(goal: Goal, a: Int, b: Int) -> Bool {
  if goal == :shortest { a <= b } else { a >= b }
}

pub fn best_route(situations: Situations, goal: Goal) -> Timed {
  spec flow = situations.flow

  // The route can be taken, in the time that's given, and no other is better.
  claim result.is_interview(flow)
  claim every route: Route {
    if flow.can_take(route.stops, flow.nodes.size) {
      is_as_good(goal, result.seconds, flow.seconds_along(route.stops))
    }
  }

  legs = plan(situations, goal)
  first = situations.first()
  proof none_is_better(situations, goal, legs, first)
  var at = first, stops: List<Size> = [situations.all[at].stop]
  spec var steps: [Step] = []
  while situations.all[at].stop != situations.flow.end() {
    invariant situations.is_after(at, steps) and flow.is_trace(steps, stops)
    invariant flow.seconds_along(stops)
        - flow.seconds_at(situations.all[at].stop)
        + seconds_left(legs, at)
      == seconds_left(legs, first)

    response = legs[at].response
    proof situations.next_is_right(at, steps, response)
    spec steps = steps + [Step { question: situations.all[at].stop, response }]
    at = situations.follow(at, response)
    stops.push(situations.all[at].stop)
  }

  Timed { seconds: legs[first].seconds, stops }
}

// The best time from a situation to the end, and the response that's on the way.
data Leg { seconds: Size, response: Size }

fn Goal.prefers(self, a: Size, b: Size) -> Bool {
  if self == :shortest { a < b } else { a > b }
}

spec fn seconds_left(legs: [Leg], number: Int) -> Int {
  if 0 <= number < legs.size { legs[number].seconds } else { 0 }
}

spec fn is_best_leg(situations: Situations, goal: Goal, legs: [Leg], from: Int, leg: Leg) -> Bool {
  situation = situations.all.get(from) else return false
  if situation.stop >= situations.flow.nodes.size { return leg.seconds == 0 }
  chosen = situations.next(from, leg.response)
  leg.response < situations.response_count(from)
    and 0 <= chosen < legs.size
    and leg.seconds == situations.flow.seconds_at(situation.stop) + seconds_left(legs, chosen)
    and every response in 0..situations.response_count(from) {
      next = situations.next(from, response)
      0 <= next < legs.size
        and is_as_good(goal, seconds_left(legs, chosen), seconds_left(legs, next))
    }
}

spec fn are_best_legs(situations: Situations, goal: Goal, legs: [Leg]) -> Bool {
  every from, leg in legs { is_best_leg(situations, goal, legs, from, leg) }
}

// Works back from the end.
fn plan(situations: Situations, goal: Goal) -> List<Leg> {
  claim result.size == situations.all.size and are_best_legs(situations, goal, result)

  var legs = List<Leg>()
  for from in 0..situations.all.size { legs.push(best_leg(situations, goal, legs, from)) }

  legs
}

// Of responses that tie, it takes the first.
fn best_leg(situations: Situations, goal: Goal, legs: [Leg], from: Size) -> Leg {
  claim is_best_leg(situations, goal, legs, from, result)

  node = situations.flow.nodes.get(situations.all[from].stop)
    else return Leg { seconds: 0, response: 0 }
  var best = Leg { seconds: legs[situations.follow(from, 0)].seconds, response: 0 }
  responses = situations.responses(from)
  for at, response in responses {
    invariant best.response < situations.response_count(from)
    invariant every i in 0..at {
      next = situations.next(from, responses[i])
      0 <= next < legs.size and is_as_good(goal, best.seconds, seconds_left(legs, next))
    }

    seconds = legs[situations.follow(from, response)].seconds
    if goal.prefers(seconds, best.seconds) { best = Leg { seconds, response } }
  }

  Leg { seconds: node.seconds + best.seconds, response: best.response }
}

// ## Lemmas

proof fn none_is_better(situations: Situations, goal: Goal, legs: [Leg], first: Size) {
  require legs.size == situations.all.size and are_best_legs(situations, goal, legs)
  require situations.is_after(first, [])

  spec flow = situations.flow
  claim every route: Route {
    if flow.can_take(route.stops, flow.nodes.size) {
      is_as_good(goal, seconds_left(legs, first), flow.seconds_along(route.stops))
    }
  }

  prove every route: Route {
    every given: Given {
      if flow.is_trace(given.steps, route.stops)
          and flow.stop_after(given.steps) == flow.nodes.size {
        is_as_good(goal, seconds_left(legs, first), flow.seconds_along(route.stops))
      }
    }
  } by {
    rest_is_no_better(situations, goal, legs, given.steps, route.stops, 0, first)
  }
}

// What's left of a route, after some of its steps, doesn't beat the plan.
proof fn rest_is_no_better(
  situations: Situations,
  goal: Goal,
  legs: [Leg],
  steps: [Step],
  stops: [Size],
  count: Int,
  number: Size,
) {
  require legs.size == situations.all.size and are_best_legs(situations, goal, legs)
  require situations.flow.is_trace(steps, stops) and stops[steps.size] == situations.flow.nodes.size
  require 0 <= count <= steps.size and situations.is_after(number, steps[..count])
  claim is_as_good(goal, seconds_left(legs, number), situations.flow.seconds_along(stops[count..]))
  decreases steps.size - count

  prove is_best_leg(situations, goal, legs, number, legs[number])

  if count < steps.size {
    situations.goes_on(number, steps, count)
    next = situations.next(number, steps[count].response)
    rest_is_no_better(situations, goal, legs, steps, stops, count + 1, next)
  }
}
