// Finds the conditions that can never hold, because no chain of links leads from the question that
// they name to their own.
import ./flow { Flow }
import ./reach

pub data Pair { question: Size, named: Size }

// Lists each pair once, in the order of the questions and then of their conditions. It makes one
// search for each question that's named, however many conditions name it.
pub fn find(flow: Flow) -> List<Pair> {
  var found = List<Pair>(), reaches = Map<Size, List<Bool>>()
  for question, node in flow.nodes {
    gate = node.gate else continue
    var own = List<Pair>()
    for condition in gate.conditions {
      named = condition.question
      if not reaches.has(named) { reaches[named] = reach.reachable(flow, named) }
      if not reaches[named][question] { own.push_unique(Pair { question, named }) }
    }

    found.append(own)
  }

  found
}
