import random
import sim
import ./sample_flows { draw_with_gates, real_routes, stop_after }

test "what lies ahead agrees with a list of all the ways to go on" (seed: sim.Seed) {
  var rng = random.new(seed), steps = List<Step>()
  flow = draw_with_gates(edit rng)
  loop {
    stops = Set.of(real_routes(flow, steps).flat_map(route => copy route[steps.size..]))
    expect after(flow, steps).list() == stops.keys().sorted()

    question = stop_after(flow, steps)
    if question == flow.end() { break }
    steps.push(Step { question, response: rng.below(3) })
  }
}
