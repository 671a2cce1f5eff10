// Works out how many interviews answered, refused, skipped or may yet reach each question.
import ./flow { Flow }
import ./reach

// `by_choice` is in the order of the question's choices.
pub data Count { by_choice: List<Size>, refused: Size, skipped: Size, pending: Size }

// `standing` has the number of interviews at each stop, including the end. `given` has, for each
// response to each question, the number of interviews in which it counts.
pub fn count(flow: Flow, standing: [Size], given: [List<Size>]) -> List<Count> {
  require standing.size == flow.nodes.size + 1 and given.size == flow.nodes.size
  claim result.size == flow.nodes.size
  claim every question, counted in result {
    counted.by_choice + [counted.refused] == given[question]
      and counted.pending == may_yet_reach(flow, standing, question)
      and given[question].sum() + counted.skipped + counted.pending == standing.sum()
  }

  interviews = standing.sum()
  pending = count_pending(flow, standing)
  List.filled_by(flow.end(), question => {
    responses = given[question]
    Count {
      by_choice: responses[..responses.size - 1],
      refused: responses[responses.size - 1],
      // An interview that has counted a question can't reach it again, so these don't overlap.
      skipped: interviews - responses.sum() - pending[question],
      pending: pending[question],
    }
  })
}

spec fn may_yet_reach(flow: Flow, standing: [Size], question: Int) -> Int {
  if standing.size == 0 { return 0 }
  last = standing.size - 1
  may_yet_reach(flow, standing[..last], question)
    + if flow.can_reach(last, question) { standing[last] } else { 0 }
}

fn count_pending(flow: Flow, standing: [Size]) -> List<Size> {
  require standing.size == flow.nodes.size + 1
  claim result.size == flow.nodes.size
  claim every question, pending in result { pending == may_yet_reach(flow, standing, question) }

  var pending: List<Size> = List.filled(flow.end(), 0)
  for stop, interviews in standing {
    if interviews == 0 { continue }
    is_ahead = reach.reachable(flow, stop)
    pending = List.filled_by(
      flow.end(),
      question => pending[question] + if is_ahead[question] { interviews } else { 0 },
    )
  }

  pending
}
