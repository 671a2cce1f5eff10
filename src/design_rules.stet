// SPEC.md's rules in the designer's own keys, with no mention of a flow, and the proofs that they
// mean the same as the flow's.
part proofs/design_rules

import ./design { Design, Question, are_keys_of, end, has_question, key_at }
import ./flow { Route, has_repeat, passes }
import ./questionnaire { Questionnaire }
import ./wording

// The keys of the questions that one respondent is asked, with no limit on how many.
pub spec data Asked { keys: List<Text> }

// Some response to this question leads to that key, which may be "end".
pub spec fn links(design: Design, from: [u8], to: [u8]) -> Bool {
  any question in design.questions {
    question.key == from
      and any response in 0..=question.choices.size { question.leads_to(response) == to }
  }
}

// An interview can begin with these questions, in this order.
pub spec fn can_ask(design: Design, keys: [Text]) -> Bool {
  keys.size > 0
    and keys[0] == design.questions[0].key
    and (every key in keys { key != end })
    and every i in 1..keys.size { links(design, keys[i - 1], keys[i]) }
}

pub spec fn can_lead_to(design: Design, keys: [Text], key: [u8]) -> Bool {
  can_ask(design, keys) and keys[keys.size - 1] == key
}

// An interview can ask just these questions, and then be finished.
pub spec fn is_whole_route(design: Design, keys: [Text]) -> Bool {
  can_ask(design, keys) and links(design, keys[keys.size - 1], end)
}

pub spec fn seconds_for(design: Design, key: [u8]) -> Int {
  at = design.questions.find_where(question => question.key == key) else return 0
  design.questions[at].seconds
}

pub spec fn seconds_along(design: Design, keys: [Text]) -> Int {
  keys.sum(key => seconds_for(design, key))
}

pub spec fn is_reachable(design: Design, key: [u8]) -> Bool {
  any asked: Asked { can_lead_to(design, asked.keys, key) }
}

pub spec fn asks_twice(keys: [Text]) -> Bool {
  any j in 0..keys.size {
    any i in 0..j { keys[i] == keys[j] }
  }
}

pub spec fn every_route_ends(design: Design) -> Bool {
  every asked: Asked {
    if can_ask(design, asked.keys) { not asks_twice(asked.keys) }
  }
}

// This route comes to the question without having asked the other.
pub spec fn is_bypass(design: Design, keys: [Text], key: [u8], other: [u8]) -> Bool {
  can_lead_to(design, keys, key) and every i in 0..keys.size - 1 { keys[i] != other }
}

pub spec fn is_unsafe_quote(design: Design, question: Question, quoted: Question) -> Bool {
  wording.quotes(question.text, quoted.key)
    and any asked: Asked { is_bypass(design, asked.keys, question.key, quoted.key) }
}

pub spec fn is_sound(design: Design) -> Bool {
  (every question in design.questions { is_reachable(design, question.key) })
    and every_route_ends(design)
    and every question in design.questions {
      every quoted in design.questions { not is_unsafe_quote(design, question, quoted) }
    }
}

pub proof fn soundness_agrees(questionnaire: Questionnaire) {
  claim questionnaire.flow.is_sound() == is_sound(questionnaire.design)

  (design, flow) = (questionnaire.design, questionnaire.flow)
  prove every at, question in design.questions {
    flow.can_reach(0, at) == is_reachable(design, question.key)
  } by {
    reach_agrees(questionnaire, at)
  }

  endings_agree(questionnaire)
  prove every at, question in design.questions {
    every other, quoted in design.questions {
      is_unsafe_quote(design, question, quoted)
        == (flow.nodes[at].quotes.has(other) and flow.can_avoid(0, at, other))
    }
  } by {
    unsafe_quotes_agree(questionnaire, at, other)
  }
}
