import ./sample_flows { Sketches, all_routes, repeats, with_exits }

fn diamond_quoting(question: Size, quoted: Size) -> Flow {
  var nodes = copy with_exits([[1, 2], [3], [3], [4]]).nodes
  nodes[question].quotes.push(quoted)
  Flow { nodes }
}

test "after two branches join, only what came before them may be quoted" {
  expect inspect(diamond_quoting(3, 0)).can_open()
  quote = Quote { question: 3, quoted: 1 }
  expect inspect(diamond_quoting(3, 1)).unsafe_quotes == [quote]
  expect bypass(diamond_quoting(3, 1), quote) == [0, 2, 3]
}

test "a question can't quote itself, or one that comes later" {
  expect not inspect(diamond_quoting(0, 0)).can_open()
  expect not inspect(diamond_quoting(1, 3)).can_open()
}

test "questions that only lead to each other are unreachable" {
  expect inspect(with_exits([[3], [2], [1]])).unreachable == [1, 2]
}

test "the findings agree with a list of all the routes" (sketches: Sketches, may_loop: Bool) {
  flow = sketches.flow(may_loop)
  (findings, routes) = (inspect(flow), all_routes(flow, 0))
  var is_sound = not routes.any(route => repeats(route))
  for question, node in flow.nodes {
    arriving = routes.filter(route => route.last() == question)
    expect findings.unreachable.has(question) == arriving.is_empty()
    if arriving.is_empty() { is_sound = false }
    for quoted in node.quotes {
      is_safe = arriving.all(route => route[..route.size - 1].has(quoted))
      expect findings.unsafe_quotes.has(Quote { question, quoted }) == not is_safe
      if not is_safe { is_sound = false }
    }
  }

  expect findings.can_open() == is_sound
}
