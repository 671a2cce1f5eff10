import random
import sim
import ./sample_flows { Sketches, all_routes, draw_with_gates, real_routes, repeats, with_exits }

fn diamond_quoting(question: Size, quoted: Size) -> Flow {
  var nodes = copy with_exits([[1, 2], [3], [3], [4]]).nodes
  nodes[question].quotes.push(quoted)
  Flow { nodes }
}

test "after two branches join, only what came before them may be quoted" {
  expect inspect(diamond_quoting(3, 0)).can_open()
  quote = Quote { question: 3, quoted: 1 }
  expect inspect(diamond_quoting(3, 1)).unsafe_quotes == [quote]
  expect inspect(diamond_quoting(3, 1)).routes.bypass(diamond_quoting(3, 1), quote) == [0, 2, 3]
}

test "a question can't quote itself, or one that comes later" {
  expect not inspect(diamond_quoting(0, 0)).can_open()
  expect not inspect(diamond_quoting(1, 3)).can_open()
}

test "questions that only lead to each other are unreachable" {
  expect inspect(with_exits([[3], [2], [1]])).unreachable == [1, 2]
}

test "the findings agree with a list of all the routes" (sketches: Sketches, may_loop: Bool) {
  flow = sketches.flow(may_loop)
  (findings, routes) = (inspect(flow), all_routes(flow, 0))
  var is_sound = not routes.any(route => repeats(route))
  for question, node in flow.nodes {
    arriving = routes.filter(route => route.last() == question)
    expect findings.unreachable.has(question) == arriving.is_empty()
    if arriving.is_empty() { is_sound = false }
    for quoted in node.quotes {
      is_safe = arriving.all(route => route[..route.size - 1].has(quoted))
      expect findings.unsafe_quotes.has(Quote { question, quoted }) == not is_safe
      if not is_safe { is_sound = false }
    }
  }

  expect findings.can_open() == is_sound
}

test "with conditions, they agree with a list of all the ways to respond" (seed: sim.Seed) {
  var rng = random.new(seed)
  flow = draw_with_gates(edit rng)
  (findings, routes) = (inspect(flow), real_routes(flow, []))
  for question, node in flow.nodes {
    before = routes.filter_map(route => copy route[..try route.find(question)])
    expect findings.unreachable.has(question) == before.is_empty()

    quote = Quote { question, quoted: node.quotes[0] }
    missing = before.filter(asked => not asked.has(quote.quoted)).sorted_by(asked => asked.size)
    expect findings.unsafe_quotes.has(quote) == not missing.is_empty()
    if missing.first() is some(asked) {
      expect findings.routes.bypass(flow, quote) == asked + [question]
    }
  }
}
