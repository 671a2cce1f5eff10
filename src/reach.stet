// Finds where links lead from one question, whatever the conditions, and by which route.
import ./flow { Flow, Node, Route, passes }

data Arrival { from: Size, steps: Size }

// The routes from `start` that don't pass through `barrier`, though they may stop at it.
pub type Reach { pub readonly start: Size, pub readonly barrier: Size, arrivals: List<Arrival?> }

pub fn Reach.has(self, stop: Size) -> Bool { @arrivals.get(stop) is some(some(_)) }

spec fn Reach.has_links_of(self, node: Node) -> Bool {
  every at in 0..node.link_count() { @has(node.link(at)) }
}

// No rule leads out of what was found, except from the barrier.
spec fn Reach.is_closed(self, flow: Flow) -> Bool {
  every from in 0..flow.nodes.size {
    if @has(from) and from != @barrier { @has_links_of(flow.nodes[from]) }
  }
}

// Each stop that was found has a link from one that was found in fewer steps.
spec fn Reach.leads_back(self, flow: Flow) -> Bool {
  every stop in 0..@arrivals.size {
    if @arrivals[stop] is some(arrival) and stop != @start {
      arrival.from != @barrier
        and flow.links(arrival.from, stop)
        and @arrivals.get(arrival.from) is some(some(earlier))
        and earlier.steps < arrival.steps
    }
  }
}

pub spec fn Reach.is_of(self, flow: Flow) -> Bool {
  @arrivals.size == flow.nodes.size + 1 and @has(@start) and @is_closed(flow) and @leads_back(flow)
}

// With the end as its barrier, this finds every route.
pub fn search(flow: Flow, start: Size, barrier: Size) -> Reach {
  require start <= flow.end()
  claim result.is_of(flow) and result.start == start and result.barrier == barrier

  var reach = Reach { start, barrier, arrivals: List.filled(flow.end() + 1, none) }
  reach.arrivals[start] = Arrival { from: start, steps: 0 }
  var queue: List<Size> = [start], done = 0
  while done < queue.size {
    invariant reach.leads_back(flow)

    // Every link of a question that's done has been found, so an empty queue leaves nothing out.
    invariant every i in 0..done {
      if queue[i] != barrier and queue[i] < flow.nodes.size {
        reach.has_links_of(flow.nodes[queue[i]])
      }
    }

    from = queue[done]
    if from != barrier and from != flow.end() {
      steps = (reach.arrivals[from] else panic("a queued stop has been reached")).steps + 1
      for at in 0..flow.nodes[from].link_count() {
        invariant reach.arrivals[from] is some(here) and here.steps < steps
        invariant every stop in queue { reach.has(stop) }
        invariant every stop in 0..flow.nodes.size {
          if reach.has(stop) { queue.has(stop) }
        }

        invariant every i in 0..done {
          if queue[i] != barrier and queue[i] < flow.nodes.size {
            reach.has_links_of(flow.nodes[queue[i]])
          }
        }

        invariant every i in 0..at { reach.has(flow.nodes[from].link(i)) }

        next = flow.nodes[from].link(at)
        if reach.arrivals[next] is none {
          reach.arrivals[next] = Arrival { from, steps }
          queue.push(next)
        }
      }
    }

    done += 1
  }

  reach
}

// A route with the fewest questions to a stop that was found.
pub fn Reach.route_to(self, flow: Flow, stop: Size) -> List<Size> {
  proved require @is_of(flow) and @has(stop)
  claim flow.is_route(result, @start, stop) and not passes(result, @barrier)

  var route: List<Size> = [stop]
  while route[0] != @start {
    arrival = @arrivals[route[0]] else panic("each stop on the way back has been reached")
    route.insert(0, arrival.from)
  }

  route
}

// For each stop, whether some route leads to it from `start`.
pub fn reachable(flow: Flow, start: Size) -> List<Bool> {
  require start <= flow.end()
  claim result.size == flow.nodes.size + 1
  claim every stop, is_reached in result { is_reached == flow.can_reach(start, stop) }

  reach = search(flow, start, barrier: flow.end())
  prove every stop in 0..flow.nodes.size + 1 { reach.has(stop) == flow.can_reach(start, stop) } by {
    reach.is_exact(flow, stop)
  }

  List.filled_by(flow.end() + 1, stop => reach.has(stop))
}

// ## Lemmas

// A search finds a stop just when there's a route to it.
pub proof fn Reach.is_exact(self, flow: Flow, stop: Size) {
  require @is_of(flow)
  claim @has(stop) == flow.can_avoid(@start, stop, @barrier)

  if @has(stop) {
    prove flow.is_route(@way_back(flow, stop).stops, @start, stop)
  }
}

spec fn Reach.way_back(self, flow: Flow, stop: Size) -> Route {
  require @is_of(flow) and @has(stop)
  claim flow.is_route(result.stops, @start, stop) and not passes(result.stops, @barrier)
  decreases if @arrivals[stop] is some(arrival) { arrival.steps } else { 0 }

  if stop != @start and @arrivals[stop] is some(arrival) {
    return Route { stops: @way_back(flow, arrival.from).stops + [stop] }
  }

  Route { stops: [stop] }
}
