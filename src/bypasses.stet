// Finds the routes that responses give to one question without asking another.
part proofs/bypasses

import bitset { BitSet }
import ./flow { Flow, Given, Step, answers, passes }
import ./situations { Situations }

pub spec fn are_missed(flow: Flow, by_stop: [BitSet]) -> Bool {
  by_stop.size == flow.nodes.size + 1 and every stop, missed in by_stop {
    every question in 0..=flow.nodes.size { missed.has(question) == flow.can_miss(stop, question) }
  }
}

// For each stop, the questions that some route comes to it without. No route asks the end, so a
// stop's set has the end just when there's a route to it.
pub fn find_missed(situations: Situations) -> List<BitSet> {
  claim are_missed(situations.flow, result)

  stop_count = situations.flow.end() + 1
  var by_stop = List.filled(stop_count, BitSet())
  var arriving = List.filled(situations.all.size, BitSet())
  first = situations.first()
  arriving[first] = BitSet().complement(stop_count)
  proof sweep_starts(situations, first, arriving, by_stop)
  while not arriving.is_empty() {
    // Each question in a set is missed by a real route, and no route that misses one is lost.
    invariant is_swept_to(situations, arriving, by_stop)

    spec before = arriving
    spec stops_before = by_stop
    sweep_one(situations, edit arriving, edit by_stop)
    proof sweep_goes_on(situations, before, stops_before, arriving, by_stop)
  }

  proof sweep_ends(situations, arriving, by_stop)
  by_stop
}

// Takes the last situation off the list, since all that lead to it are done.
fn sweep_one(situations: Situations, edit arriving: List<BitSet>, edit by_stop: List<BitSet>) {
  claim is_recorded(situations, old arriving, old by_stop, by_stop)
  claim is_passed_on(situations, old arriving, arriving)

  from = arriving.size - 1
  stop = situations.all[from].stop
  var missed = arriving.remove(from)
  by_stop[stop].add_all(missed)

  // The routes that leave it have asked its own question.
  missed.remove(stop)
  responses = situations.responses(from)
  for at, response in responses {
    invariant every i in 0..at { 0 <= situations.next(from, responses[i]) < from }
    invariant every number in 0..from {
      every question: Size {
        arriving[number].has(question)
          == ((old arriving)[number].has(question)
            or (missed.has(question)
              and any i in 0..at { situations.next(from, responses[i]) == number }))
      }
    }

    arriving[situations.follow(from, response)].add_all(missed)
  }
}

// How many questions a bypass still has to ask from a situation, and its response there.
data Leg { questions: Size, response: Size }

// A route with the fewest questions, and of those, the one whose responses come first.
pub fn find_route(situations: Situations, question: Size, missed: Size) -> List<Size> {
  claim situations.flow.can_take(result, question) and not passes(result, missed)

  var legs = List<Leg?>()
  for from, situation in situations.all {
    invariant legs.size == from and every number, leg in legs {
      leg is none
        or situations.all[number].stop == question
        or situations.all[number].stop != missed
    }

    legs.push(
      if situation.stop == question {
        Leg { questions: 0, response: 0 }
      } else if situation.stop == missed {
        none
      } else {
        best_leg(situations, legs, from)
      }
    )
  }

  var at = situations.first(), stops: List<Size> = [situations.all[at].stop]
  spec var steps: [Step] = []
  while situations.all[at].stop != question {
    invariant situations.is_after(at, steps) and situations.flow.is_trace(steps, stops)

    response = (legs[at] else panic("an unsafe quote has a bypass")).response
    next = situations.follow(at, response)
    proof situations.next_is_right(at, steps, response)
    spec steps = steps + [Step { question: situations.all[at].stop, response }]
    at = next
    stops.push(situations.all[at].stop)
  }

  stops
}

fn best_leg(situations: Situations, legs: [Leg?], from: Size) -> Leg? {
  var best: Leg? = none
  for response in situations.responses(from) {
    rest = legs[situations.follow(from, response)] else continue
    if best is not some(leg) or rest.questions + 1 < leg.questions {
      best = Leg { questions: rest.questions + 1, response }
    }
  }

  best
}
