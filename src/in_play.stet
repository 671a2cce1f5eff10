// Finds the conditions that are in play at each question. Whether those hold is all that an
// interview's earlier answers can decide about what's asked from there on.
import ./flow { Condition, Flow }
import ./reach

pub const max_conditions = 10

pub data TooMany { question: Size }

// The holder has the condition, and the stop is the holder, or lies strictly between the question
// that the condition names and the holder.
pub spec fn is_in_play_for(flow: Flow, condition: Condition, stop: Int, holder: Int) -> Bool {
  0 <= holder < flow.nodes.size
    and flow.nodes[holder].gate is some(gate)
    and gate.conditions.has(condition)
    and (stop == holder
      or (flow.can_reach(stop, holder) and comes_after(flow, stop, condition.question)))
}

pub spec fn comes_after(flow: Flow, stop: Int, question: Int) -> Bool {
  stop != question and flow.can_reach(question, stop)
}

pub spec fn is_in_play(flow: Flow, condition: Condition, stop: Int) -> Bool {
  any holder in 0..flow.nodes.size { is_in_play_for(flow, condition, stop, holder) }
}

pub spec fn are_in_play(flow: Flow, conditions: [Condition], stop: Int) -> Bool {
  conditions.size <= 10 and every condition: Condition {
    conditions.has(condition) == is_in_play(flow, condition, stop)
  }
}

// Lists them for each stop, including the end. Fails if a question has more than the limit.
pub fn find(flow: Flow) -> List<List<Condition>> {
  claim if succeeds {
    result.size == flow.nodes.size + 1
      and every stop, conditions in result { are_in_play(flow, conditions, stop) }
  }

  // This saves a search from each question.
  if flow.nodes.all(node => node.gate is none) { return List.filled(flow.end() + 1, []) }

  reaches = List.filled_by(flow.end() + 1, stop => reach.reachable(flow, stop))
  var found = List<List<Condition>>()
  for stop in 0..flow.end() + 1 { found.push(find_at(flow, reaches, stop)) }
  found
}

fn find_at(flow: Flow, reaches: [List<Bool>], stop: Size) -> List<Condition> {
  proved require reaches.size == flow.nodes.size + 1 and every from, row in reaches {
    row.size == flow.nodes.size + 1
      and every to, is_reached in row { is_reached == flow.can_reach(from, to) }
  }

  claim if succeeds { are_in_play(flow, result, stop) }

  var found = List<Condition>()
  for holder, node in flow.nodes {
    invariant found.size <= 10 and every each: Condition {
      found.has(each) == any done in 0..holder { is_in_play_for(flow, each, stop, done) }
    }

    gate = node.gate else continue
    if stop != holder and not reaches[stop][holder] { continue }
    spec before = found
    for at, condition in gate.conditions {
      invariant found.size <= 10 and every each: Condition {
        found.has(each)
          == (before.has(each)
            or (gate.conditions[..at].has(each) and is_in_play_for(flow, each, stop, holder)))
      }

      is_after = stop != condition.question and reaches[condition.question][stop]
      if (stop == holder or is_after) and not found.has(condition) {
        if found.size == max_conditions { fail TooMany { question: stop } }
        found.push(condition)
      }
    }
  }

  found
}
