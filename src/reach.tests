import ./sample_flows { Pick, Sketches, all_routes, with_exits }

test "a barrier is reached, but what lies only behind it isn't" {
  flow = with_exits([[1, 3], [2], [3], [4]])
  reach = search(flow, 0, barrier: 1)
  expect reach.has(1) and not reach.has(2)
  expect reach.route_to(flow, 4) == [0, 3, 4]
}

test "the search agrees with a list of all the routes" (
  sketches: Sketches,
  from: Pick,
  pick: Pick,
) {
  flow = sketches.flow(may_loop: true)
  (start, barrier) = (from % (flow.end() + 1), pick % (flow.end() + 1))
  reach = search(flow, start, barrier)
  allowed = all_routes(flow, start).filter(route => not route[..route.size - 1].has(barrier))
  for stop in 0..=flow.end() {
    routes = allowed.filter(route => route.last() == stop)
    expect reach.has(stop) == not routes.is_empty()
    if reach.has(stop) {
      found = reach.route_to(flow, stop)
      expect routes.has(found) and routes.all(route => found.size <= route.size)
    }
  }
}
