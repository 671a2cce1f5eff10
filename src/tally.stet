// Works out how many interviews answered, refused, skipped or may yet reach each question.
part proofs/tally

import bitset { BitSet }
import ./ahead
import ./flow { Flow, passes }
import ./interview { Interview, nothing_is_asked_twice, path_is_a_route }
import ./situations { Situation, Situations }

// `by_choice` is in the order of the question's choices.
pub data Count { by_choice: List<Size>, refused: Size, skipped: Size, pending: Size }

// The number of interviews that are in one situation.
pub data Group { situation: Situation, interviews: Size }

// `given` has, for each response to each question, the number of interviews in which it counts.
// Its last is for a refusal, even if the question has no exit for one.
pub fn count(situations: Situations, standing: [Group], given: [List<Size>]) -> List<Count> {
  require given.size == situations.flow.nodes.size
  claim result.size == situations.flow.nodes.size
  claim every question, counted in result { agrees_with_totals(standing, given[question], counted) }

  // Whichever interviews those totals came from, each count is the number of them that it names.
  claim every interviews: List<Interview> {
    if are_totals_of(situations, interviews, standing, given) {
      standing.sum(group => group.interviews) == interviews.size
        and every question, counted in result { is_count_of(interviews, question, counted) }
    }
  } by {
    totals_decide(situations, interviews, standing, given, result)
  }

  total = standing.sum(group => group.interviews)
  pending = count_pending(situations, standing)
  List.filled_by(situations.flow.end(), question => {
    responses = given[question]
    Count {
      by_choice: responses[..responses.size - 1],
      refused: responses[responses.size - 1],
      // An interview that has counted a question can't reach it again, so these don't overlap.
      skipped: total - responses.sum() - pending[question],
      pending: pending[question],
    }
  })
}

spec fn agrees_with_totals(standing: [Group], given: [Size], counted: Count) -> Bool {
  counted.by_choice + [counted.refused] == given
    and given.sum() + counted.skipped + counted.pending == standing.sum(group => group.interviews)
}

fn count_pending(situations: Situations, standing: [Group]) -> List<Size> {
  claim result.size == situations.flow.nodes.size
  claim every interviews: List<Interview> {
    if are_groups_of(situations, interviews, standing) {
      every question, pending in result {
        pending == interviews.count(interview => is_pending(interview, question))
      }
    }
  }

  lie_ahead = ahead.of_each(situations)
  var pending: List<Size> = List.filled(situations.flow.end(), 0)
  for at, group in standing {
    invariant every done in standing[..at] { 0 <= number_of(situations, done) < lie_ahead.size }
    invariant every question, total in pending {
      total == size_of(standing[..at], each => may_be_asked(situations, lie_ahead, each, question))
    }

    stops = lie_ahead[situations.number_of(group.situation)]
    pending = List.filled_by(
      pending.size,
      question => pending[question] + if stops.has(question) { group.interviews } else { 0 },
    )
  }

  prove every interviews: List<Interview> {
    every question, total in pending {
      if are_groups_of(situations, interviews, standing) {
        total == interviews.count(interview => is_pending(interview, question))
      }
    }
  } by {
    pending_adds_up(situations, interviews, standing, lie_ahead, question)
  }

  pending
}

pub fn count_finished(situations: Situations, standing: [Group]) -> Int {
  claim every interviews: List<Interview> {
    if are_groups_of(situations, interviews, standing) {
      result == interviews.count(interview => interview.position() == situations.flow.nodes.size)
    }
  } by {
    finished_add_up(situations, interviews, standing)
  }

  standing.sum(group => if group.situation.stop == situations.flow.end() {
    group.interviews
  } else {
    0
  })
}

// ## The terms that claims use

// The interview has this response to the question, and it's on the path.
pub spec fn counts_as(interview: Interview, question: Int, response: Int) -> Bool {
  passes(interview.path, question)
    and interview.responses.get(question) is some(some(given))
    and given == response
}

pub spec fn is_pending(interview: Interview, question: Int) -> Bool {
  not passes(interview.path, question) and interview.flow.may_yet_ask(interview.steps, question)
}

pub spec fn is_skipped(interview: Interview, question: Int) -> Bool {
  not passes(interview.path, question) and not interview.flow.may_yet_ask(interview.steps, question)
}

pub spec fn is_in(situations: Situations, interview: Interview, group: Group) -> Bool {
  situations.describes(group.situation, interview.steps)
}

// Each interview is in one group, and each group has the number that are in it.
pub spec fn are_groups_of(
  situations: Situations,
  interviews: [Interview],
  groups: [Group],
) -> Bool {
  (every interview in interviews {
    interview.flow == situations.flow
      and any group in groups { is_in(situations, interview, group) }
  })
    and every at, group in groups {
      group.interviews == interviews.count(interview => is_in(situations, interview, group))
        and every other in 0..at { groups[other].situation != group.situation }
    }
}

pub spec fn are_totals_of(
  situations: Situations,
  interviews: [Interview],
  standing: [Group],
  given: [List<Size>],
) -> Bool {
  flow = situations.flow
  are_groups_of(situations, interviews, standing)
    and given.size == flow.nodes.size
    and every question, totals in given {
      totals.size >= flow.nodes[question].exits.size and every response, total in totals {
        total == interviews.count(interview => counts_as(interview, question, response))
      }
    }
}

// A refusal is the response after the last choice.
pub spec fn is_count_of(interviews: [Interview], question: Int, count: Count) -> Bool {
  (every choice, total in count.by_choice {
    total == interviews.count(interview => counts_as(interview, question, choice))
  })
    and count.refused
      == interviews.count(interview => counts_as(interview, question, count.by_choice.size))
    and count.pending == interviews.count(interview => is_pending(interview, question))
    and count.skipped == interviews.count(interview => is_skipped(interview, question))
}
