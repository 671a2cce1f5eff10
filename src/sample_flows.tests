// Small flows for tests, and a slow way to list their routes that shares nothing with the searches.
import random
import ./flow { Condition, Flow, Gate, Node, Step }

pub type Pick = Int where 0 <= it <= 59
pub data Sketch { seconds: Pick, exits: [Pick; 3], quote: Pick? }
pub data Sketches { first: Sketch, others: List<Sketch> } where others.size <= 6

// With `may_loop`, a rule can lead anywhere. Otherwise it leads to a later question or the end.
pub fn Sketches.flow(self, may_loop: Bool) -> Flow {
  all = List.filled(1, @first) + @others
  Flow {
    nodes: List.filled_by(all.size, at => {
      lowest = if may_loop { 0 } else { at + 1 }
      var node = Node { seconds: all[at].seconds + 1, exits: [] }
      for pick in all[at].exits { node.exits.push(lowest + pick % (all.size + 1 - lowest)) }
      if all[at].quote is some(pick) { node.quotes.push(pick % all.size) }
      node
    }),
  }
}

// Each question takes 10 seconds.
pub fn with_exits(exits: [List<Size>]) -> Flow {
  Flow { nodes: exits.map(each => Node { seconds: 10, exits: each }) }
}

// Every route from `start`, finished or not, as far as the first stop that it repeats.
pub fn all_routes(flow: Flow, start: Size) -> List<List<Size>> {
  var routes: List<List<Size>> = [[start]], done = 0
  while done < routes.size {
    route = routes[done]
    last = route[route.size - 1]
    if last < flow.nodes.size and not repeats(route) {
      for next in Set.of(flow.nodes[last].exits) { routes.push(route + [next]) }
    }

    done += 1
  }

  routes
}

pub fn repeats(route: [Size]) -> Bool { Set.of(route).size < route.size }

// It has no loop, and most of its questions have conditions. A few of those name a later question.
pub fn draw_with_gates(edit rng: random.Rng) -> Flow {
  size = rng.between(2, 6)
  Flow {
    nodes: List.filled_by(size, at => Node {
      seconds: rng.between(1, 2),
      exits: List.filled_by(3, _ => draw_later(edit rng, at, size)),
      quotes: [rng.below(min(at + 2, size))],
      gate: if at == 0 or rng.below(3) == 0 { none } else { draw_gate(edit rng, at, size) },
    }),
  }
}

fn draw_later(edit rng: random.Rng, at: Size, size: Size) -> Size {
  if rng.below(4) == 0 { rng.between(at + 1, size) } else { at + 1 }
}

fn draw_gate(edit rng: random.Rng, at: Size, size: Size) -> Gate {
  Gate {
    needs_all: rng.below(2) == 0,
    conditions: List.filled_by(rng.between(1, 2), _ => Condition {
      question: rng.below(if rng.below(8) == 0 { size } else { at }),
      is_met_by: List.filled_by(3, _ => rng.below(2) == 0),
    }),
    otherwise: draw_later(edit rng, at, size),
  }
}

pub fn stop_after(flow: Flow, steps: [Step]) -> Size {
  var stop = steps.last().map(last => flow.nodes[last.question].exits[last.response]) else 0
  while flow.nodes.get(stop)?.gate is some(gate) {
    held = gate.conditions.count(
      each => steps.any(step => step.question == each.question and each.is_met_by[step.response])
    )
    if held >= (if gate.needs_all { gate.conditions.size } else { 1 }) { break }
    stop = gate.otherwise
  }

  stop
}

// The route to the end for each way of responding after these steps, with earlier responses first.
pub fn real_routes(flow: Flow, steps: List<Step>) -> List<List<Size>> {
  question = stop_after(flow, steps)
  node = flow.nodes.get(question) else return [steps.map(step => step.question) + [question]]
  List
    .filled_by(node.exits.size, response => Step { question, response })
    .flat_map(step => real_routes(flow, steps + [step]))
}
