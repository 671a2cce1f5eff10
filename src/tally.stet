// Works out how many interviews answered, refused, skipped or may yet reach each question.
part proofs/tally

import ./flow { Flow, passes }
import ./interview { Interview, nothing_is_asked_twice, path_is_a_route }
import ./reach

// `by_choice` is in the order of the question's choices.
pub data Count { by_choice: List<Size>, refused: Size, skipped: Size, pending: Size }

// `standing` has the number of interviews at each stop, including the end. `given` has, for each
// response to each question, the number of interviews in which it counts.
pub fn count(flow: Flow, standing: [Size], given: [List<Size>]) -> List<Count> {
  require standing.size == flow.nodes.size + 1 and given.size == flow.nodes.size
  claim result.size == flow.nodes.size
  claim every question, counted in result {
    agrees_with_totals(flow, standing, given[question], question, counted)
  }

  // Whichever interviews those totals came from, each count is the number of them that it names.
  claim every interviews: List<Interview> {
    if flow.is_sound() and are_totals_of(flow, interviews, standing, given) {
      standing.sum() == interviews.size
        and every question, counted in result { is_count_of(interviews, question, counted) }
    }
  } by {
    totals_decide(flow, interviews, standing, given, result)
  }

  total = standing.sum()
  pending = count_pending(flow, standing)
  List.filled_by(flow.end(), question => {
    responses = given[question]
    Count {
      by_choice: responses[..responses.size - 1],
      refused: responses[responses.size - 1],
      // An interview that has counted a question can't reach it again, so these don't overlap.
      skipped: total - responses.sum() - pending[question],
      pending: pending[question],
    }
  })
}

spec fn agrees_with_totals(
  flow: Flow,
  standing: [Size],
  given: [Size],
  question: Int,
  counted: Count,
) -> Bool {
  counted.by_choice + [counted.refused] == given
    and counted.pending == may_yet_reach(flow, standing, question)
    and given.sum() + counted.skipped + counted.pending == standing.sum()
}

spec fn may_yet_reach(flow: Flow, standing: [Size], question: Int) -> Int {
  if standing.size == 0 { return 0 }
  last = standing.size - 1
  may_yet_reach(flow, standing[..last], question)
    + if flow.can_reach(last, question) { standing[last] } else { 0 }
}

fn count_pending(flow: Flow, standing: [Size]) -> List<Size> {
  require standing.size == flow.nodes.size + 1
  claim result.size == flow.nodes.size
  claim every question, pending in result { pending == may_yet_reach(flow, standing, question) }

  var pending: List<Size> = List.filled(flow.end(), 0)
  for stop, interviews in standing {
    if interviews == 0 { continue }
    is_ahead = reach.reachable(flow, stop)
    pending = List.filled_by(
      flow.end(),
      question => pending[question] + if is_ahead[question] { interviews } else { 0 },
    )
  }

  pending
}

// ## The terms that claims use

// The interview has this response to the question, and it's on the path.
pub spec fn counts_as(interview: Interview, question: Int, response: Int) -> Bool {
  passes(interview.path, question)
    and interview.responses.get(question) is some(some(given))
    and given == response
}

pub spec fn is_pending(interview: Interview, question: Int) -> Bool {
  not passes(interview.path, question) and interview.flow.can_reach(interview.position(), question)
}

pub spec fn is_skipped(interview: Interview, question: Int) -> Bool {
  not passes(interview.path, question)
    and not interview.flow.can_reach(interview.position(), question)
}

pub spec fn are_totals_of(
  flow: Flow,
  interviews: [Interview],
  standing: [Size],
  given: [List<Size>],
) -> Bool {
  (every interview in interviews { interview.flow == flow })
    and standing.size == flow.nodes.size + 1
    and given.size == flow.nodes.size
    and (every stop, total in standing {
      total == interviews.count(interview => interview.position() == stop)
    })
    and every question, totals in given {
      totals.size == flow.nodes[question].exits.size and every response, total in totals {
        total == interviews.count(interview => counts_as(interview, question, response))
      }
    }
}

// A refusal is the response after the last choice.
pub spec fn is_count_of(interviews: [Interview], question: Int, count: Count) -> Bool {
  (every choice, total in count.by_choice {
    total == interviews.count(interview => counts_as(interview, question, choice))
  })
    and count.refused
      == interviews.count(interview => counts_as(interview, question, count.by_choice.size))
    and count.pending == interviews.count(interview => is_pending(interview, question))
    and count.skipped == interviews.count(interview => is_skipped(interview, question))
}
