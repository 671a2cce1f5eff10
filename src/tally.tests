import ./sample_flows { with_exits }

fn at_stop(stop: Size, interviews: Size) -> Group {
  Group { situation: Situation { stop, held: 0 }, interviews }
}

test "a question is pending while a route leads to it, and skipped once none does" {
  // Question 0 leads to 1 or 2, and both of those to the end. Two of four interviews are finished.
  flow = with_exits([[1, 2], [3, 3], [3, 3]])
  standing = [at_stop(0, 1), at_stop(1, 1), at_stop(3, 2)]
  expect count(Situations(flow), standing, [[2, 1], [0, 1], [1, 0]]) == [
    Count { by_choice: [2], refused: 1, skipped: 0, pending: 1 },
    Count { by_choice: [0], refused: 1, skipped: 1, pending: 2 },
    Count { by_choice: [1], refused: 0, skipped: 2, pending: 1 },
  ]
}
