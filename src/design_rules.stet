// SPEC.md's rules in the designer's own keys, with no mention of a flow, and the proofs that they
// mean the same as the flow's.
part proofs/design_rules

import ./design { Condition, Design, Question, are_keys_of, end, has_question, key_at }
import ./flow { Given, Route, Step, has_repeat, passes }
import ./misplaced { Pair }
import ./questionnaire { Questionnaire }
import ./wording

// The keys of the questions that one respondent is asked, with no limit on how many.
pub spec data Asked { keys: List<Text> }

// ## Links

// A response to this question, or passing it over, leads to that key, which may be "end".
pub spec fn links(design: Design, from: [u8], to: [u8]) -> Bool {
  any question in design.questions { question.key == from and has_link(question, to) }
}

spec fn has_link(question: Question, to: [u8]) -> Bool {
  (any response in 0..question.response_count() { question.leads_to(response) == to })
    or (question.ask_if is not none and question.passes_to() == to)
}

pub spec fn follows_links(design: Design, keys: [Text]) -> Bool {
  keys.size > 0
    and keys[0] == design.questions[0].key
    and (every key in keys { key != end })
    and every i in 1..keys.size { links(design, keys[i - 1], keys[i]) }
}

// Each of these keys has a link to the one after it, whether or not an interview can come to them.
spec fn is_chain(design: Design, keys: [Text], from: [u8], to: [u8]) -> Bool {
  keys.size > 0
    and keys[0] == from
    and keys[keys.size - 1] == to
    and every i in 1..keys.size { links(design, keys[i - 1], keys[i]) }
}

spec fn has_chain(design: Design, from: [u8], to: [u8]) -> Bool {
  any asked: Asked { is_chain(design, asked.keys, from, to) }
}

// ## The routes that responses give
// A step has a question's position in the design, and a response to it.

pub spec fn holds(design: Design, condition: Condition, steps: [Step]) -> Bool {
  any step in steps {
    design.questions.get(step.question) is some(named)
      and named.key == condition.question
      and condition.lists(named, step.response)
  }
}

pub spec fn is_called_for(design: Design, question: Question, steps: [Step]) -> Bool {
  rule = question.ask_if else return true
  if rule.all is not none {
    every condition in rule.conditions() { holds(design, condition, steps) }
  } else {
    any condition in rule.conditions() { holds(design, condition, steps) }
  }
}

spec fn first_asked(design: Design, steps: [Step], key: [u8], hops_left: Int) -> [u8] {
  decreases hops_left

  at = design.questions.find_where(question => question.key == key) else return key
  if hops_left <= 0 or is_called_for(design, design.questions[at], steps) { return key }
  first_asked(design, steps, design.questions[at].passes_to(), hops_left - 1)
}

spec fn exit_after(design: Design, steps: [Step]) -> [u8] {
  last = steps.last() else return design.questions[0].key
  if design.questions.get(last.question) is some(asked) {
    asked.leads_to(last.response)
  } else {
    end
  }
}

// The question to ask next, or "end". Only a loop could pass over more questions than there are.
pub spec fn key_after(design: Design, steps: [Step]) -> [u8] {
  first_asked(design, steps, exit_after(design, steps), design.questions.size)
}

spec fn can_give(design: Design, steps: [Step]) -> Bool {
  every i, step in steps {
    step.question < design.questions.size
      and design.questions[step.question].key == key_after(design, steps[..i])
      and step.response < design.questions[step.question].response_count()
  }
}

spec fn is_account_of(design: Design, steps: [Step], keys: [Text], next: [u8]) -> Bool {
  can_give(design, steps)
    and key_after(design, steps) == next
    and keys.size == steps.size
    and every i, step in steps { key_at(design.questions, step.question) == keys[i] }
}

// Some responses have an interview ask just these questions, and then come to `next`.
pub spec fn asks_before(design: Design, keys: [Text], next: [u8]) -> Bool {
  opaque

  any given: Given { is_account_of(design, given.steps, keys, next) }
}

// An interview can ask just these questions, and then be finished.
pub spec fn is_whole_route(design: Design, keys: [Text]) -> Bool { asks_before(design, keys, end) }

// ## The check

// A route as far as this question. With a loop, the check goes by links alone.
pub spec fn can_lead_to(design: Design, keys: [Text], key: [u8]) -> Bool {
  keys.size > 0
    and keys[keys.size - 1] == key
    and if every_route_ends(design) {
      key != end and asks_before(design, keys[..keys.size - 1], key)
    } else {
      follows_links(design, keys)
    }
}

pub spec fn seconds_for(design: Design, key: [u8]) -> Int {
  at = design.questions.find_where(question => question.key == key) else return 0
  design.questions[at].seconds
}

pub spec fn seconds_along(design: Design, keys: [Text]) -> Int {
  keys.sum(key => seconds_for(design, key))
}

pub spec fn is_reachable(design: Design, key: [u8]) -> Bool {
  any asked: Asked { can_lead_to(design, asked.keys, key) }
}

pub spec fn asks_twice(keys: [Text]) -> Bool {
  any j in 0..keys.size {
    any i in 0..j { keys[i] == keys[j] }
  }
}

pub spec fn every_route_ends(design: Design) -> Bool {
  every asked: Asked {
    if follows_links(design, asked.keys) { not asks_twice(asked.keys) }
  }
}

// This route comes to the question without having asked the other.
pub spec fn is_bypass(design: Design, keys: [Text], key: [u8], other: [u8]) -> Bool {
  can_lead_to(design, keys, key) and every i in 0..keys.size - 1 { keys[i] != other }
}

pub spec fn is_unsafe_quote(design: Design, question: Question, quoted: Question) -> Bool {
  wording.quotes(question.text, quoted.key)
    and any asked: Asked { is_bypass(design, asked.keys, question.key, quoted.key) }
}

pub spec fn is_misplaced(design: Design, question: Question, named: Question) -> Bool {
  question.ask_if is some(rule)
    and (any condition in rule.conditions() { condition.question == named.key })
    and not has_chain(design, named.key, question.key)
}

pub spec fn is_sound(design: Design) -> Bool {
  (every question in design.questions { is_reachable(design, question.key) })
    and every_route_ends(design)
    and every question in design.questions {
      every quoted in design.questions { not is_unsafe_quote(design, question, quoted) }
    }
}

pub proof fn soundness_agrees(questionnaire: Questionnaire) {
  claim questionnaire.flow.is_sound() == is_sound(questionnaire.design)

  (design, flow) = (questionnaire.design, questionnaire.flow)
  prove every at, question in design.questions {
    flow.is_reachable(at) == is_reachable(design, question.key)
  } by {
    reach_agrees(questionnaire, at)
  }

  endings_agree(questionnaire)
  prove every at, question in design.questions {
    every other, quoted in design.questions {
      is_unsafe_quote(design, question, quoted)
        == (flow.nodes[at].quotes.has(other) and flow.can_bypass(at, other))
    }
  } by {
    unsafe_quotes_agree(questionnaire, at, other)
  }
}
