part of tally

proof fn totals_decide(
  flow: Flow,
  interviews: [Interview],
  standing: [Size],
  given: [List<Size>],
  counts: [Count],
) {
  require flow.is_sound() and are_totals_of(flow, interviews, standing, given)
  require counts.size == flow.nodes.size
  require every question, counted in counts {
    agrees_with_totals(flow, standing, given[question], question, counted)
  }

  claim standing.sum() == interviews.size
  claim every question, counted in counts { is_count_of(interviews, question, counted) } by {
    count_is_exact(flow, interviews, standing, given[question], question, counted)
  }

  standing_adds_up(interviews, standing)
}

proof fn count_is_exact(
  flow: Flow,
  interviews: [Interview],
  standing: [Size],
  totals: [Size],
  question: Size,
  counted: Count,
) {
  require flow.is_sound() and every interview in interviews { interview.flow == flow }
  require question < flow.nodes.size and totals.size == flow.nodes[question].exits.size
  require standing.size == flow.nodes.size + 1 and standing.sum() == interviews.size
  require every stop, total in standing {
    total == interviews.count(interview => interview.position() == stop)
  }

  require every response, total in totals {
    total == interviews.count(interview => counts_as(interview, question, response))
  }

  require agrees_with_totals(flow, standing, totals, question, counted)
  claim is_count_of(interviews, question, counted)

  pending_adds_up(flow, interviews, standing, question)
  given_adds_up(interviews, totals, question)
  groups_add_up(flow, interviews, question)
  prove every choice, total in counted.by_choice { total == totals[choice] }
}

proof fn standing_adds_up(interviews: [Interview], standing: [Size]) {
  require every stop, total in standing {
    total == interviews.count(interview => interview.position() == stop)
  }

  claim standing.sum() == interviews.count(interview => interview.position() < standing.size)
  decreases standing.size

  if standing.size > 0 { standing_adds_up(interviews, standing[..standing.size - 1]) }
}

proof fn pending_adds_up(flow: Flow, interviews: [Interview], standing: [Size], question: Int) {
  require every stop, total in standing {
    total == interviews.count(interview => interview.position() == stop)
  }

  claim may_yet_reach(flow, standing, question) == interviews.count(
    interview => interview.position() < standing.size
      and flow.can_reach(interview.position(), question)
  )
  decreases standing.size

  if standing.size > 0 {
    pending_adds_up(flow, interviews, standing[..standing.size - 1], question)
  }
}

spec fn counts_below(interview: Interview, question: Int, limit: Int) -> Bool {
  passes(interview.path, question)
    and interview.responses.get(question) is some(some(given))
    and given < limit
}

proof fn given_adds_up(interviews: [Interview], totals: [Size], question: Int) {
  require every response, total in totals {
    total == interviews.count(interview => counts_as(interview, question, response))
  }

  claim totals.sum()
    == interviews.count(interview => counts_below(interview, question, totals.size))
  decreases totals.size

  if totals.size > 0 {
    given_adds_up(interviews, totals[..totals.size - 1], question)
  }
}

// Each interview has a counted response to the question, or is pending there, or has skipped it.
proof fn groups_add_up(flow: Flow, interviews: [Interview], question: Size) {
  require flow.is_sound() and question < flow.nodes.size
  require every interview in interviews { interview.flow == flow }
  claim interviews.count(interview => is_pending(interview, question)) == interviews.count(
    interview => interview.position() < flow.nodes.size + 1
      and flow.can_reach(interview.position(), question)
  )
  claim interviews.count(
    interview => counts_below(interview, question, flow.nodes[question].exits.size)
  )
      + interviews.count(interview => is_pending(interview, question))
      + interviews.count(interview => is_skipped(interview, question))
    == interviews.size
  decreases interviews.size

  if interviews.last() is some(last) {
    groups_add_up(flow, interviews[..interviews.size - 1], question)
    path_is_a_route(last)
    if last.counted().has(question) { nothing_is_asked_twice(last, question) }
  }
}
