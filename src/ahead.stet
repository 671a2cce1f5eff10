// Finds the questions that may still be asked, given the answers that count.
import bitset { BitSet }
import ./flow { Flow, Given, Step }
import ./situations { Situations }

// The stops that lie ahead of each situation, including its own.
pub fn of_each(situations: Situations) -> List<BitSet> {
  var found = List<BitSet>()
  for from in 0..situations.all.size { found.push(of_one(situations, found, from)) }
  found
}

fn of_one(situations: Situations, found: [BitSet], from: Size) -> BitSet {
  var stops = BitSet()
  for response in situations.responses(from) {
    stops.add_all(found[situations.follow(from, response)])
  }

  stops.add(situations.all[from].stop)
  stops
}

pub fn after(flow: Flow, steps: [Step]) -> BitSet {
  proved require flow.allows(steps)
  claim every question: Size { result.has(question) == flow.may_yet_ask(steps, question) }

  situations = Situations.of_open(flow)
  of_each(situations)[situations.after(steps)]
}
