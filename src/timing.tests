import random
import sim
import ./inspection { Timing }
import ./sample_flows { Sketches, all_routes, draw_with_gates, real_routes, repeats, with_exits }

fn measure(flow: Flow) -> Timing { inspection.inspect(flow).timing }

test "a rule may skip back up the list, if it makes no loop" {
  :ends(shortest, longest) = measure(with_exits([[2], [3], [1, 3]])) else panic("it ends")
  expect shortest == Timed { seconds: 20, stops: [0, 2, 3] }
  expect longest == Timed { seconds: 30, stops: [0, 2, 1, 3] }
}

test "a loop is found even if it has a way out" {
  expect measure(with_exits([[1], [2, 0]])) == :loops([0, 1, 0])
  expect measure(with_exits([[1, 0]])) == :loops([0, 0])
}

test "the timing agrees with a list of all the routes" (sketches: Sketches, may_loop: Bool) {
  flow = sketches.flow(may_loop)
  routes = all_routes(flow, 0)
  match measure(flow) {
    :loops(route) => expect routes.has(route) and repeats(route)
    :ends(shortest, longest) => {
      expect not routes.any(route => repeats(route))
      times = routes
        .filter(route => route.last() == flow.end())
        .map(route => route[..route.size - 1].sum(stop => flow.nodes[stop].seconds))
      expect times.min() == shortest.seconds and times.max() == longest.seconds
      expect routes.has(shortest.stops) and routes.has(longest.stops)
    }
  }
}

test "with conditions, it gives the first of the best routes that can be taken" (seed: sim.Seed) {
  var rng = random.new(seed)
  flow = draw_with_gates(edit rng)
  routes = real_routes(flow, []).map(stops => {
    Timed { seconds: stops[..stops.size - 1].sum(stop => flow.nodes[stop].seconds), stops }
  })

  expect measure(flow)
    == :ends(routes.sorted_by(each => each.seconds)[0], routes.sorted_by(each => -each.seconds)[0])
}
