part of tally

spec fn counts_below(interview: Interview, question: Int, limit: Int) -> Bool {
  passes(interview.path, question)
    and interview.responses.get(question) is some(some(given))
    and given < limit
}

proof fn given_adds_up(interviews: [Interview], totals: [Size], question: Int) {
  require every response, total in totals {
    total == interviews.count(interview => counts_as(interview, question, response))
  }

  claim totals.sum()
    == interviews.count(interview => counts_below(interview, question, totals.size))
  decreases totals.size

  if totals.size > 0 {
    given_adds_up(interviews, totals[..totals.size - 1], question)
  }
}

// Each interview has a counted response to the question, or is pending there, or has skipped it.
proof fn groups_add_up(flow: Flow, interviews: [Interview], question: Size) {
  require flow.every_route_ends() and question < flow.nodes.size
  require every interview in interviews { interview.flow == flow }
  claim interviews.count(
    interview => counts_below(interview, question, flow.nodes[question].exits.size)
  )
      + interviews.count(interview => is_pending(interview, question))
      + interviews.count(interview => is_skipped(interview, question))
    == interviews.size
  decreases interviews.size

  if interviews.last() is some(last) {
    groups_add_up(flow, interviews[..interviews.size - 1], question)
    if last.counted().has(question) { nothing_is_asked_twice(last, question) }
  }
}
