part of design_rules

proof fn links_agree(questionnaire: Questionnaire, from: Size, to: Size) {
  require from < questionnaire.design.questions.size and to <= questionnaire.design.questions.size
  claim questionnaire.flow.links(from, to) == links(
    questionnaire.design,
    questionnaire.design.questions[from].key,
    key_at(questionnaire.design.questions, to),
  )

  (questions, node) = (questionnaire.design.questions, questionnaire.flow.nodes[from])
  prove every response in 0..node.exits.size {
    key_at(questions, node.link(response)) == questions[from].leads_to(response)
  }

  if node.gate is not none {
    prove key_at(questions, node.link(node.exits.size)) == questions[from].passes_to()
  }
}

pub proof fn chains_agree(questionnaire: Questionnaire, keys: [Text], stops: [Size]) {
  require are_keys_of(questionnaire.design, keys, stops)
  claim follows_links(questionnaire.design, keys) == questionnaire.flow.starts_an_interview(stops)
  claim asks_twice(keys) == has_repeat(stops)

  each_link_agrees(questionnaire, keys, stops)
}

pub proof fn gates_agree(questionnaire: Questionnaire, steps: [Step], at: Size) {
  require at < questionnaire.design.questions.size

  spec question = questionnaire.design.questions[at]
  claim (questionnaire.flow.detour(steps, at) is none)
    == is_called_for(questionnaire.design, question, steps)

  if questionnaire.flow.nodes[at].gate is some(gate) and question.ask_if is some(rule) {
    prove every i in 0..gate.conditions.size {
      gate.conditions[i].holds(steps) == holds(questionnaire.design, rule.conditions()[i], steps)
    }
  }
}

proof fn passing_over_agrees(
  questionnaire: Questionnaire,
  steps: [Step],
  from: Size,
  hops_left: Int,
) {
  spec questions = questionnaire.design.questions

  require from <= questions.size

  claim first_asked(questionnaire.design, steps, key_at(questions, from), hops_left)
    == key_at(questions, questionnaire.flow.first_asked(steps, from, hops_left))

  decreases hops_left

  if from < questions.size {
    gates_agree(questionnaire, steps, from)
    if hops_left > 0 and questionnaire.flow.detour(steps, from) is some(next) {
      passing_over_agrees(questionnaire, steps, next, hops_left - 1)
    }
  }
}

pub proof fn next_stops_agree(questionnaire: Questionnaire, steps: [Step]) {
  spec questions = questionnaire.design.questions

  require every step in steps {
    step.question < questions.size and step.response < questions[step.question].response_count()
  }

  claim key_after(questionnaire.design, steps)
    == key_at(questions, questionnaire.flow.stop_after(steps))
  claim questionnaire.flow.stop_after(steps) <= questions.size

  passing_over_agrees(questionnaire, steps, questionnaire.flow.exit_after(steps), questions.size)
}

proof fn steps_agree(questionnaire: Questionnaire, steps: [Step]) {
  spec design = questionnaire.design
  spec flow = questionnaire.flow
  claim can_give(design, steps) == flow.allows(steps)
  claim if flow.allows(steps) {
    flow.stop_after(steps) <= design.questions.size
      and key_after(design, steps) == key_at(design.questions, flow.stop_after(steps))
  }

  if can_give(design, steps) or flow.allows(steps) {
    prove every i, step in steps {
      (design.questions[step.question].key == key_after(design, steps[..i]))
        == (step.question == flow.stop_after(steps[..i]))
    } by {
      next_stops_agree(questionnaire, steps[..i])
    }
  }
}

pub proof fn traces_agree(questionnaire: Questionnaire, keys: [Text], stops: [Size], to: Size) {
  spec design = questionnaire.design

  require stops.last() == to and to <= design.questions.size
  require are_keys_of(design, keys, stops[..stops.size - 1])

  claim asks_before(design, keys, key_at(design.questions, to))
    == questionnaire.flow.can_take(stops, to)

  prove every given: Given {
    is_account_of(design, given.steps, keys, key_at(design.questions, to))
      == questionnaire.flow.is_trace(given.steps, stops)
  } by {
    steps_agree(questionnaire, given.steps)
  }
}

pub proof fn routes_agree(questionnaire: Questionnaire, keys: [Text], stops: [Size], at: Size) {
  spec design = questionnaire.design

  require are_keys_of(design, keys, stops) and at < design.questions.size

  claim can_lead_to(design, keys, design.questions[at].key)
    == questionnaire.flow.is_checked_route(stops, at)

  endings_agree(questionnaire)
  chains_agree(questionnaire, keys, stops)
  if stops.last() == at {
    traces_agree(questionnaire, keys[..keys.size - 1], stops, at)
  }
}

pub proof fn has_only_questions(questionnaire: Questionnaire, stops: [Size], at: Size) {
  require questionnaire.flow.is_checked_route(stops, at) and at < questionnaire.flow.nodes.size
  claim every stop in stops { stop < questionnaire.design.questions.size }
}

proof fn has_only_known_keys(design: Design, keys: [Text], last: [u8]) {
  require can_lead_to(design, keys, last) and has_question(design.questions, last)
  claim every key in keys { has_question(design.questions, key) }
}

spec fn keys_for(design: Design, stops: [Size]) -> Asked {
  require every stop in stops { stop < design.questions.size }
  claim are_keys_of(design, result.keys, stops)
  decreases stops.size

  last = stops.last() else return Asked { keys: [] }
  Asked { keys: keys_for(design, stops[..stops.size - 1]).keys + [design.questions[last].key] }
}

spec fn stops_for(questionnaire: Questionnaire, keys: [Text]) -> Route {
  require every key in keys { has_question(questionnaire.design.questions, key) }
  claim are_keys_of(questionnaire.design, keys, result.stops)
  decreases keys.size

  last = keys.last() else return Route { stops: [] }
  stop = questionnaire.design.questions.find_where(question => question.key == last) else 0
  Route { stops: stops_for(questionnaire, keys[..keys.size - 1]).stops + [stop] }
}

pub proof fn reach_agrees(questionnaire: Questionnaire, at: Size) {
  require at < questionnaire.design.questions.size
  claim questionnaire.flow.is_reachable(at)
    == is_reachable(questionnaire.design, questionnaire.design.questions[at].key)

  (design, flow, key) =
    (questionnaire.design, questionnaire.flow, questionnaire.design.questions[at].key)
  prove every route: Route {
    if flow.is_checked_route(route.stops, at) { is_reachable(design, key) }
  } by {
    has_only_questions(questionnaire, route.stops, at)
    asked = keys_for(design, route.stops)
    routes_agree(questionnaire, asked.keys, route.stops, at)
  }

  prove every asked: Asked {
    if can_lead_to(design, asked.keys, key) { flow.is_reachable(at) }
  } by {
    has_only_known_keys(design, asked.keys, key)
    route = stops_for(questionnaire, asked.keys)
    routes_agree(questionnaire, asked.keys, route.stops, at)
  }
}

pub proof fn endings_agree(questionnaire: Questionnaire) {
  claim questionnaire.flow.every_route_ends() == every_route_ends(questionnaire.design)

  (design, flow) = (questionnaire.design, questionnaire.flow)
  prove every route: Route {
    if flow.starts_an_interview(route.stops) and has_repeat(route.stops) {
      not every_route_ends(design)
    }
  } by {
    stops = if route.stops[route.stops.size - 1] == flow.nodes.size {
      route.stops[..route.stops.size - 1]
    } else {
      route.stops
    }

    asked = keys_for(design, stops)
    chains_agree(questionnaire, asked.keys, stops)
  }

  prove every asked: Asked {
    if follows_links(design, asked.keys) and asks_twice(asked.keys) { not flow.every_route_ends() }
  } by {
    route = stops_for(questionnaire, asked.keys)
    chains_agree(questionnaire, asked.keys, route.stops)
  }
}

pub proof fn unsafe_quotes_agree(questionnaire: Questionnaire, at: Size, other: Size) {
  require at < questionnaire.design.questions.size and other < questionnaire.design.questions.size
  claim is_unsafe_quote(
    questionnaire.design,
    questionnaire.design.questions[at],
    questionnaire.design.questions[other],
  ) == (questionnaire.flow.nodes[at].quotes.has(other) and questionnaire.flow.can_bypass(at, other))

  (design, flow) = (questionnaire.design, questionnaire.flow)
  (key, quoted) = (design.questions[at].key, design.questions[other].key)
  prove every route: Route {
    if flow.is_checked_route(route.stops, at) and not passes(route.stops, other) {
      any asked: Asked { is_bypass(design, asked.keys, key, quoted) }
    }
  } by {
    has_only_questions(questionnaire, route.stops, at)
    found = keys_for(design, route.stops)
    routes_agree(questionnaire, found.keys, route.stops, at)
    prove is_bypass(design, found.keys, key, quoted)
  }

  prove every asked: Asked {
    if is_bypass(design, asked.keys, key, quoted) { flow.can_bypass(at, other) }
  } by {
    has_only_known_keys(design, asked.keys, key)
    route = stops_for(questionnaire, asked.keys)
    routes_agree(questionnaire, asked.keys, route.stops, at)
    prove flow.is_checked_route(route.stops, at) and not passes(route.stops, other)
  }
}

proof fn each_link_agrees(questionnaire: Questionnaire, keys: [Text], stops: [Size]) {
  require are_keys_of(questionnaire.design, keys, stops)
  claim every i in 1..stops.size {
    questionnaire.flow.links(stops[i - 1], stops[i])
      == links(questionnaire.design, keys[i - 1], keys[i])
  } by {
    links_agree(questionnaire, stops[i - 1], stops[i])
  }
}

proof fn has_chain_agrees(questionnaire: Questionnaire, from: Size, to: Size) {
  spec design = questionnaire.design
  spec flow = questionnaire.flow

  require from < design.questions.size and to < design.questions.size

  claim flow.can_reach(from, to)
    == has_chain(design, design.questions[from].key, design.questions[to].key)

  (first, last) = (design.questions[from].key, design.questions[to].key)
  prove every route: Route {
    if flow.is_route(route.stops, from, to) { has_chain(design, first, last) }
  } by {
    asked = keys_for(design, route.stops)
    each_link_agrees(questionnaire, asked.keys, route.stops)
    prove is_chain(design, asked.keys, first, last)
  }

  prove every asked: Asked {
    if is_chain(design, asked.keys, first, last) { flow.can_reach(from, to) }
  } by {
    route = stops_for(questionnaire, asked.keys)
    each_link_agrees(questionnaire, asked.keys, route.stops)
  }
}

pub proof fn misplaced_agrees(questionnaire: Questionnaire, question: Size, named: Size) {
  spec questions = questionnaire.design.questions

  require question < questions.size and named < questions.size

  claim is_misplaced(questionnaire.design, questions[question], questions[named])
    == misplaced.is_misplaced(questionnaire.flow, Pair { question, named })

  has_chain_agrees(questionnaire, named, question)
}

// A route to the end, and its questions' keys.
pub proof fn whole_routes_agree(questionnaire: Questionnaire, keys: [Text], stops: [Size]) {
  require stops.last() == questionnaire.flow.nodes.size
  require are_keys_of(questionnaire.design, keys, stops[..stops.size - 1])
  claim is_whole_route(questionnaire.design, keys)
    == questionnaire.flow.can_take(stops, questionnaire.flow.nodes.size)
  claim seconds_along(questionnaire.design, keys) == questionnaire.flow.seconds_along(stops)

  traces_agree(questionnaire, keys, stops, questionnaire.flow.end())
  times_agree(questionnaire, keys, stops[..stops.size - 1])
}

proof fn times_agree(questionnaire: Questionnaire, keys: [Text], stops: [Size]) {
  require are_keys_of(questionnaire.design, keys, stops)
  claim seconds_along(questionnaire.design, keys) == questionnaire.flow.seconds_along(stops)
  decreases stops.size

  if stops.size > 0 {
    times_agree(questionnaire, keys[..keys.size - 1], stops[..stops.size - 1])
  }
}

// Limits on the flow's routes are limits on the design's.
pub proof fn limits_carry_over(questionnaire: Questionnaire, least: Int, most: Int) {
  require every route: Route {
    if questionnaire.flow.can_take(route.stops, questionnaire.flow.nodes.size) {
      least <= questionnaire.flow.seconds_along(route.stops) <= most
    }
  }

  claim every asked: Asked {
    if is_whole_route(questionnaire.design, asked.keys) {
      least <= seconds_along(questionnaire.design, asked.keys) <= most
    }
  } by {
    route = Route { stops: stops_for(questionnaire, asked.keys).stops + [questionnaire.flow.end()] }
    whole_routes_agree(questionnaire, asked.keys, route.stops)
  }
}
