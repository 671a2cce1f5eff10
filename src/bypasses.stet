// Finds the routes that responses give to one question without asking another.
import bitset { BitSet }
import ./flow { Flow, passes }
import ./situations { Situations }

pub spec fn are_missed(flow: Flow, by_stop: [BitSet]) -> Bool {
  by_stop.size == flow.nodes.size + 1 and every stop, missed in by_stop {
    every question in 0..=flow.nodes.size { missed.has(question) == flow.can_miss(stop, question) }
  }
}

// For each stop, the questions that some route comes to it without. No route asks the end, so a
// stop's set has the end just when there's a route to it.
pub fn find_missed(situations: Situations) -> List<BitSet> {
  claim are_missed(situations.flow, result)

  stop_count = situations.flow.end() + 1
  var by_stop = List.filled(stop_count, BitSet())
  var arriving = List.filled(situations.all.size, BitSet())
  arriving[situations.first()] = BitSet().complement(stop_count)
  while arriving.pop() is some(missed) {
    from = arriving.size
    by_stop[situations.all[from].stop].add_all(missed)
    pass_on(situations, from, missed, edit arriving)
  }

  by_stop
}

// The routes that leave a situation have missed what those that came to it had, but its own
// question.
fn pass_on(situations: Situations, from: Size, take missed: BitSet, edit arriving: List<BitSet>) {
  missed.remove(situations.all[from].stop)
  for response in situations.responses(from) {
    arriving[situations.follow(from, response)].add_all(missed)
  }
}

// How many questions a bypass still has to ask from a situation, and its response there.
data Leg { questions: Size, response: Size }

// A route with the fewest questions, and of those, the one whose responses come first.
pub fn find_route(situations: Situations, question: Size, missed: Size) -> List<Size> {
  claim situations.flow.can_take(result, question) and not passes(result, missed)

  var legs = List<Leg?>()
  for from, situation in situations.all {
    legs.push(
      if situation.stop == question {
        Leg { questions: 0, response: 0 }
      } else if situation.stop == missed {
        none
      } else {
        best_leg(situations, legs, from)
      }
    )
  }

  var at = situations.first(), stops: List<Size> = [situations.all[at].stop]
  while situations.all[at].stop != question {
    leg = legs[at] else panic("an unsafe quote has a bypass")
    at = situations.follow(at, leg.response)
    stops.push(situations.all[at].stop)
  }

  stops
}

fn best_leg(situations: Situations, legs: [Leg?], from: Size) -> Leg? {
  var best: Leg? = none
  for response in situations.responses(from) {
    rest = legs[situations.follow(from, response)] else continue
    if best is not some(leg) or rest.questions + 1 < leg.questions {
      best = Leg { questions: rest.questions + 1, response }
    }
  }

  best
}
