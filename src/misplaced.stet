// Finds the conditions that can never hold, because no chain of links leads from the question that
// they name to their own.
import ./flow { Flow }
import ./reach

pub data Pair { question: Size, named: Size }

// The question has a condition on the named one, and no chain of links leads from that to it.
pub spec fn is_misplaced(flow: Flow, pair: Pair) -> Bool {
  pair.question < flow.nodes.size
    and flow.nodes[pair.question].gate is some(gate)
    and (any condition in gate.conditions { condition.question == pair.named })
    and not flow.can_reach(pair.named, pair.question)
}

// Lists each pair once, in the order of the questions and then of their conditions. It makes one
// search for each question that's named, however many conditions name it.
pub fn find(flow: Flow) -> List<Pair> {
  claim every pair: Pair { result.has(pair) == is_misplaced(flow, pair) }

  var found = List<Pair>(), reaches = Map<Size, List<Bool>>()
  for question, node in flow.nodes {
    invariant are_reaches_of(flow, reaches)
    invariant every pair: Pair {
      found.has(pair) == (pair.question < question and is_misplaced(flow, pair))
    }

    gate = node.gate else continue
    var own = List<Pair>()
    for at, condition in gate.conditions {
      invariant every pair: Pair {
        own.has(pair)
          == (pair.question == question
            and (any i in 0..at { gate.conditions[i].question == pair.named })
            and not flow.can_reach(pair.named, question))
      }

      named = condition.question
      if not reaches.has(named) { reaches[named] = reach.reachable(flow, named) }
      if not reaches[named][question] { own.push_unique(Pair { question, named }) }
    }

    found.append(own)
  }

  found
}

spec fn are_reaches_of(flow: Flow, reaches: Map<Size, List<Bool>>) -> Bool {
  every from, row in reaches {
    row.size == flow.nodes.size + 1
      and every to, is_reached in row { is_reached == flow.can_reach(from, to) }
  }
}
