// Finds the questions that may still be asked, given the answers that count.
part proofs/ahead

import bitset { BitSet }
import ./flow { Flow, Given, Step }
import ./situations { Situations }

// These are the stops that lie ahead of every interview in the situation.
pub spec fn is_of(situations: Situations, number: Int, stops: BitSet) -> Bool {
  opaque

  every given: Given {
    if situations.is_after(number, given.steps) { are_ahead(situations.flow, given.steps, stops) }
  }
}

pub spec fn are_ahead(flow: Flow, steps: [Step], stops: BitSet) -> Bool {
  every stop: Size { stops.has(stop) == flow.may_yet_ask(steps, stop) }
}

// The stops that lie ahead of each situation, including its own.
pub fn of_each(situations: Situations) -> List<BitSet> {
  claim every number, stops in result { is_of(situations, number, stops) }

  var found = List<BitSet>()
  for from in 0..situations.all.size {
    invariant found.size == from and every number, each in found { is_of(situations, number, each) }

    stops = of_one(situations, found, from)
    proof gathering_is_right(situations, found, from, stops)
    found.push(stops)
  }

  found
}

// It has the situation's own stop, and whatever was found for those that it leads to.
spec fn gathers(situations: Situations, found: [BitSet], from: Size, stops: BitSet) -> Bool {
  count = situations.response_count(from)
  from < situations.all.size
    and (every response in 0..count { 0 <= situations.next(from, response) < found.size })
    and every stop: Size {
      stops.has(stop)
        == (stop == situations.all[from].stop
          or any response in 0..count { was_found(found, situations.next(from, response), stop) })
    }
}

spec fn was_found(found: [BitSet], number: Int, stop: Size) -> Bool {
  0 <= number < found.size and found[number].has(stop)
}

fn of_one(situations: Situations, found: [BitSet], from: Size) -> BitSet {
  claim gathers(situations, found, from, result)

  var stops = BitSet()
  responses = situations.responses(from)
  for at, response in responses {
    invariant every i in 0..at { 0 <= situations.next(from, responses[i]) < found.size }
    invariant every stop: Size {
      stops.has(stop)
        == any i in 0..at { was_found(found, situations.next(from, responses[i]), stop) }
    }

    stops.add_all(found[situations.follow(from, response)])
  }

  stops.add(situations.all[from].stop)
  stops
}

pub fn after(flow: Flow, steps: [Step]) -> BitSet {
  proved require flow.allows(steps)
  claim are_ahead(flow, steps, result)

  situations = Situations.of_open(flow)
  number = situations.after(steps)
  stops = of_each(situations)[number]
  stops
}
