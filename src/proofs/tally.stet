part of tally

proof fn totals_decide(
  situations: Situations,
  interviews: [Interview],
  standing: [Group],
  given: [List<Size>],
  counts: [Count],
) {
  require are_totals_of(situations, interviews, standing, given)
  require counts.size == situations.flow.nodes.size
  require every question, counted in counts {
    agrees_with_totals(standing, given[question], counted)
      and counted.pending == interviews.count(interview => is_pending(interview, question))
  }

  claim standing.sum(group => group.interviews) == interviews.size
  claim every question, counted in counts { is_count_of(interviews, question, counted) } by {
    count_is_exact(situations.flow, interviews, given[question], question, counted)
  }

  standing_adds_up(situations, interviews, standing)
}

proof fn count_is_exact(
  flow: Flow,
  interviews: [Interview],
  totals: [Size],
  question: Size,
  counted: Count,
) {
  require flow.every_route_ends() and every interview in interviews { interview.flow == flow }
  require question < flow.nodes.size and totals.size >= flow.nodes[question].exits.size
  require every response, total in totals {
    total == interviews.count(interview => counts_as(interview, question, response))
  }

  require counted.by_choice + [counted.refused] == totals
  require counted.pending == interviews.count(interview => is_pending(interview, question))
  require totals.sum() + counted.skipped + counted.pending == interviews.size
  claim is_count_of(interviews, question, counted)

  given_adds_up(interviews, totals, question)
  groups_add_up(flow, interviews, question)
}

spec fn size_of(groups: [Group], is_picked: fn(Group) -> Bool) -> Int {
  groups.sum(group => if is_picked(group) { group.interviews } else { 0 })
}

spec fn is_in_first(
  situations: Situations,
  interview: Interview,
  groups: [Group],
  limit: Int,
) -> Bool {
  any at in 0..min(limit, groups.size) { is_in(situations, interview, groups[at]) }
}

// If a group decides whether its interviews pass a test, the groups' sizes count those that do.
proof fn picked_add_up(
  situations: Situations,
  interviews: [Interview],
  groups: [Group],
  limit: Int,
  is_picked: fn(Group) -> Bool,
  is_wanted: fn(Interview) -> Bool,
) {
  require are_groups_of(situations, interviews, groups) and 0 <= limit <= groups.size
  require every group in groups {
    every interview in interviews {
      if is_in(situations, interview, group) { is_picked(group) == is_wanted(interview) }
    }
  }

  claim size_of(groups[..limit], is_picked)
    == interviews.count(each => is_wanted(each) and is_in_first(situations, each, groups, limit))
  claim if limit == groups.size { size_of(groups, is_picked) == interviews.count(is_wanted) }
  decreases limit

  if limit > 0 {
    picked_add_up(situations, interviews, groups, limit - 1, is_picked, is_wanted)
    last = groups[limit - 1]
    prove interviews.count(each => is_wanted(each) and is_in(situations, each, last))
      == if is_picked(last) { last.interviews } else { 0 }
  }
}

proof fn standing_adds_up(situations: Situations, interviews: [Interview], groups: [Group]) {
  require are_groups_of(situations, interviews, groups)
  claim groups.sum(group => group.interviews) == interviews.size

  picked_add_up(situations, interviews, groups, groups.size, _ => true, _ => true)
}

proof fn finished_add_up(situations: Situations, interviews: [Interview], groups: [Group]) {
  require are_groups_of(situations, interviews, groups)

  spec end = situations.flow.nodes.size
  claim size_of(groups, group => group.situation.stop == end)
    == interviews.count(each => each.position() == end)

  picked_add_up(
    situations,
    interviews,
    groups,
    groups.size,
    group => group.situation.stop == end,
    each => each.position() == end,
  )
}

spec fn number_of(situations: Situations, group: Group) -> Int {
  situations.arrival(group.situation.stop, group.situation.held)
}

spec fn may_be_asked(
  situations: Situations,
  lie_ahead: [BitSet],
  group: Group,
  question: Size,
) -> Bool {
  number = number_of(situations, group)
  0 <= number < lie_ahead.size and lie_ahead[number].has(question)
}

proof fn pending_adds_up(
  situations: Situations,
  interviews: [Interview],
  groups: [Group],
  lie_ahead: [BitSet],
  question: Size,
) {
  require are_groups_of(situations, interviews, groups)
  require every number, stops in lie_ahead { ahead.is_of(situations, number, stops) }
  require every group in groups { 0 <= number_of(situations, group) < lie_ahead.size }
  claim size_of(groups, group => may_be_asked(situations, lie_ahead, group, question))
    == interviews.count(interview => is_pending(interview, question))

  prove every group in groups {
    every interview in interviews {
      if is_in(situations, interview, group) {
        may_be_asked(situations, lie_ahead, group, question) == is_pending(interview, question)
      }
    }
  } by {
    situations.number_is_right(group.situation, interview.steps)
    if interview.counted().has(question) { nothing_is_asked_twice(interview, question) }
  }

  picked_add_up(
    situations,
    interviews,
    groups,
    groups.size,
    group => may_be_asked(situations, lie_ahead, group, question),
    interview => is_pending(interview, question),
  )
}

spec fn counts_below(interview: Interview, question: Int, limit: Int) -> Bool {
  passes(interview.path, question)
    and interview.responses.get(question) is some(some(given))
    and given < limit
}

proof fn given_adds_up(interviews: [Interview], totals: [Size], question: Int) {
  require every response, total in totals {
    total == interviews.count(interview => counts_as(interview, question, response))
  }

  claim totals.sum()
    == interviews.count(interview => counts_below(interview, question, totals.size))
  decreases totals.size

  if totals.size > 0 {
    given_adds_up(interviews, totals[..totals.size - 1], question)
  }
}

// Each interview has a counted response to the question, or is pending there, or has skipped it.
proof fn groups_add_up(flow: Flow, interviews: [Interview], question: Size) {
  require flow.every_route_ends() and question < flow.nodes.size
  require every interview in interviews { interview.flow == flow }
  claim interviews.count(
    interview => counts_below(interview, question, flow.nodes[question].exits.size)
  )
      + interviews.count(interview => is_pending(interview, question))
      + interviews.count(interview => is_skipped(interview, question))
    == interviews.size
  decreases interviews.size

  if interviews.size > 0 {
    groups_add_up(flow, interviews[..interviews.size - 1], question)
  }
}
