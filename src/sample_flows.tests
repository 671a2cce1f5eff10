// Small flows for tests, and a slow way to list their routes that shares nothing with the searches.
import ./flow { Flow, Node }

pub type Pick = Int where 0 <= it <= 59
pub data Sketch { seconds: Pick, exits: [Pick; 3], quote: Pick? }
pub data Sketches { first: Sketch, others: List<Sketch> } where others.size <= 6

// With `may_loop`, a rule can lead anywhere. Otherwise it leads to a later question or the end.
pub fn Sketches.flow(self, may_loop: Bool) -> Flow {
  all = List.filled(1, @first) + @others
  Flow {
    nodes: List.filled_by(all.size, at => {
      lowest = if may_loop { 0 } else { at + 1 }
      var node = Node { seconds: all[at].seconds + 1, exits: [] }
      for pick in all[at].exits { node.exits.push(lowest + pick % (all.size + 1 - lowest)) }
      if all[at].quote is some(pick) { node.quotes.push(pick % all.size) }
      node
    }),
  }
}

// Each question takes 10 seconds.
pub fn with_exits(exits: [List<Size>]) -> Flow {
  Flow { nodes: exits.map(each => Node { seconds: 10, exits: each }) }
}

// Every route from `start`, finished or not, as far as the first stop that it repeats.
pub fn all_routes(flow: Flow, start: Size) -> List<List<Size>> {
  var routes: List<List<Size>> = [[start]], done = 0
  while done < routes.size {
    route = routes[done]
    last = route[route.size - 1]
    if last < flow.nodes.size and not repeats(route) {
      for next in Set.of(flow.nodes[last].exits) { routes.push(route + [next]) }
    }

    done += 1
  }

  routes
}

pub fn repeats(route: [Size]) -> Bool { Set.of(route).size < route.size }
