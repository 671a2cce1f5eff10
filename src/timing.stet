// Finds the shortest and the longest route that some responses give.
import ./flow { Flow, Route }
import ./situations { Situations }

pub data Timed { seconds: Size, stops: List<Size> }
pub type Goal = shortest | longest

pub spec fn Timed.is_interview(self, flow: Flow) -> Bool {
  flow.can_take(@stops, flow.nodes.size) and @seconds == flow.seconds_along(@stops)
}

pub spec fn is_as_good(goal: Goal, a: Int, b: Int) -> Bool {
  if goal == :shortest { a <= b } else { a >= b }
}

pub fn best_route(situations: Situations, goal: Goal) -> Timed {
  spec flow = situations.flow

  // The route can be taken, in the time that's given, and no other is better.
  claim result.is_interview(flow)
  claim every route: Route {
    if flow.can_take(route.stops, flow.nodes.size) {
      is_as_good(goal, result.seconds, flow.seconds_along(route.stops))
    }
  }

  legs = plan(situations, goal)
  first = situations.first()
  var at = first, stops: List<Size> = [situations.all[at].stop]
  while situations.all[at].stop != situations.flow.end() {
    at = situations.follow(at, legs[at].response)
    stops.push(situations.all[at].stop)
  }

  Timed { seconds: legs[first].seconds, stops }
}

// The best time from a situation to the end, and the response that's on the way.
data Leg { seconds: Size, response: Size }

fn Goal.prefers(self, a: Size, b: Size) -> Bool {
  if self == :shortest { a < b } else { a > b }
}

// Works back from the end.
fn plan(situations: Situations, goal: Goal) -> List<Leg> {
  var legs = List<Leg>()
  for from in 0..situations.all.size { legs.push(best_leg(situations, goal, legs, from)) }
  legs
}

// Of responses that tie, it takes the first.
fn best_leg(situations: Situations, goal: Goal, legs: [Leg], from: Size) -> Leg {
  node = situations.flow.nodes.get(situations.all[from].stop)
    else return Leg { seconds: 0, response: 0 }
  var best = Leg { seconds: legs[situations.follow(from, 0)].seconds, response: 0 }
  for response in situations.responses(from) {
    seconds = legs[situations.follow(from, response)].seconds
    if goal.prefers(seconds, best.seconds) { best = Leg { seconds, response } }
  }

  Leg { seconds: node.seconds + best.seconds, response: best.response }
}
