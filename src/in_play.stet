// Finds the conditions that are in play at each question. Whether those hold is all that an
// interview's earlier answers can decide about what's asked from there on.
import ./flow { Condition, Flow, Step }
import ./reach

// The most that can be in play at one question, and so the number of bits that src/held.stet packs.
// The claims below have their own 10, which is README.md's, as is the "ten" that
// src/designing.stet tells a designer.
pub const max_conditions = 10

pub data TooMany { question: Size }

pub spec fn has_condition(flow: Flow, holder: Int, condition: Condition) -> Bool {
  0 <= holder < flow.nodes.size
    and flow.nodes[holder].gate is some(gate)
    and gate.conditions.has(condition)
}

// The holder has the condition, and the stop is the holder, or lies strictly between the question
// that the condition names and the holder.
pub spec fn is_in_play_for(flow: Flow, condition: Condition, stop: Int, holder: Int) -> Bool {
  has_condition(flow, holder, condition)
    and (stop == holder
      or (flow.can_reach(stop, holder) and flow.comes_after(stop, condition.question)))
}

pub spec fn is_in_play(flow: Flow, condition: Condition, stop: Int) -> Bool {
  any holder in 0..flow.nodes.size { is_in_play_for(flow, condition, stop, holder) }
}

pub spec fn are_in_play(flow: Flow, conditions: [Condition], stop: Int) -> Bool {
  conditions.size <= 10 and every condition: Condition {
    conditions.has(condition) == is_in_play(flow, condition, stop)
  }
}

pub spec fn are_of(flow: Flow, by_stop: [List<Condition>]) -> Bool {
  by_stop.size == flow.nodes.size + 1
    and every stop, conditions in by_stop { are_in_play(flow, conditions, stop) }
}

pub spec fn has_too_many(flow: Flow, question: Int) -> Bool {
  any conditions: List<Condition> {
    conditions.size > 10 and are_each_in_play(flow, conditions, question)
  }
}

spec fn are_each_in_play(flow: Flow, conditions: [Condition], stop: Int) -> Bool {
  every at, condition in conditions {
    is_in_play(flow, condition, stop) and every other in 0..at { conditions[other] != condition }
  }
}

// Lists them for each stop, including the end. Fails if a question has more than the limit.
pub fn find(flow: Flow) -> List<List<Condition>> {
  claim if succeeds { are_of(flow, result) }
  claim if fails TooMany { question } { has_too_many(flow, question) }

  // With no conditions, there's no need for a search from each question.
  holders = find_holders(flow)
  if holders.is_empty() { return List.filled(flow.end() + 1, []) }

  reaches = List.filled_by(flow.end() + 1, stop => reach.reachable(flow, stop))
  var found = List<List<Condition>>()
  for stop in 0..flow.end() + 1 {
    invariant found.size == stop and every done, each in found { are_in_play(flow, each, done) }

    conditions = find_at(holders, reaches, stop, proof_only(flow))
    if conditions.size > max_conditions { fail TooMany { question: stop } }
    found.push(conditions)
  }

  found
}

// The questions that have each condition.
type Holders = Map<Condition, List<Size>>

spec fn lists(holders: Holders, condition: Condition, holder: Size) -> Bool {
  holders.get(condition) is some(questions) and questions.has(holder)
}

spec fn are_holders_of(holders: Holders, flow: Flow) -> Bool {
  every condition: Condition {
    every holder: Size {
      lists(holders, condition, holder) == has_condition(flow, holder, condition)
    }
  }
}

fn find_holders(flow: Flow) -> Holders {
  claim are_holders_of(result, flow)

  var holders = Holders()
  for question, node in flow.nodes {
    gate = node.gate else continue
    add_holder(edit holders, gate.conditions, question)
  }

  holders
}

fn add_holder(edit holders: Holders, conditions: [Condition], question: Size) {
  claim every each: Condition {
    every holder: Size {
      lists(holders, each, holder)
        == (lists(old holders, each, holder) or (holder == question and conditions.has(each)))
    }
  }

  for at, condition in conditions {
    invariant every each: Condition {
      every holder: Size {
        lists(holders, each, holder)
          == (lists(old holders, each, holder)
            or (holder == question and conditions[..at].has(each)))
      }
    }

    holders.get_or_insert(condition, []).push(question)
  }
}

fn find_at(
  holders: Holders,
  reaches: [List<Bool>],
  stop: Size,
  flow: ProofOnly<Flow>,
) -> List<Condition> {
  proved require are_holders_of(holders, flow) and stop <= flow.nodes.size
  proved require reaches.size == flow.nodes.size + 1 and every from, row in reaches {
    row.size == flow.nodes.size + 1
      and every to, is_reached in row { is_reached == flow.can_reach(from, to) }
  }

  claim every condition: Condition { result.has(condition) == is_in_play(flow, condition, stop) }
  claim are_each_in_play(flow, result, stop)

  var found = List<Condition>()
  for condition, questions in holders {
    invariant are_each_in_play(flow, found, stop)
    invariant every each: Condition {
      found.has(each) == (not _rest.has(each) and is_in_play(flow, each, stop))
    }

    is_after = stop != condition.question and reaches[condition.question][stop]
    if questions.any(holder => holder == stop or (is_after and reaches[stop][holder])) {
      found.push(condition)
    }
  }

  found
}

// ## Lemmas

// Nothing is lost by forgetting the other conditions: none that comes into play holds already.
pub proof fn none_is_forgotten(
  flow: Flow,
  steps: [Step],
  from: Size,
  to: Size,
  condition: Condition,
) {
  require flow.is_beyond(from, steps) and flow.links(from, to) and is_in_play(flow, condition, to)
  claim is_in_play(flow, condition, from) or not condition.holds(steps)

  prove every holder in 0..flow.nodes.size {
    if is_in_play_for(flow, condition, to, holder) and condition.holds(steps) {
      is_in_play_for(flow, condition, from, holder)
    }
  } by {
    flow.link_reaches(from, to)
    if to != holder { flow.routes_join(from, to, holder) }
  }
}
