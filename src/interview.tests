import ./sample_flows { Pick, Sketches, with_exits }

test "a correction leaves a branch, and undoing it brings the branch back" {
  var interview = Interview.begin(with_exits([[1, 2], [3], [3], [4]]))
  expect not interview.record(1, 0)
  for question in [0, 1, 3] { expect interview.record(question, 0) }
  expect interview.path == [0, 1, 3, 4]

  expect interview.record(0, 1) and interview.path == [0, 2]
  expect not interview.record(1, 0) and not interview.record(3, 0)
  expect interview.record(2, 0) and interview.path == [0, 2, 3, 4]
  expect interview.record(0, 0) and interview.path == [0, 1, 3, 4]
}

test "the path is a fresh interview's with the same responses, as far as one that's outdated" (
  sketches: Sketches,
  attempts: List<(Pick, Pick)>,
) {
  flow = sketches.flow(may_loop: false)
  var interview = Interview.begin(flow), latest = Map<Size, Size>()
  var at_the_time = Map<Size, Map<Size, Size>>()
  for (which, pick) in attempts {
    (question, response) = (which % flow.end(), pick % 3)
    if interview.record(question, response) {
      latest[question] = response
      at_the_time[question] = latest
    }
  }

  var fresh = Interview.begin(flow)
  while latest.get(fresh.position()) is some(response) {
    question = fresh.position()
    if flow.nodes[question].quotes.any(
      quoted => at_the_time[question].get(quoted) != latest.get(quoted)
    ) {
      break
    }

    expect fresh.record(question, response)
  }

  expect fresh.path == interview.path
  for question in 0..flow.end() { expect interview.responses[question] == latest.get(question) }
}
