part of design_rules

proof fn links_agree(questionnaire: Questionnaire, from: Size, to: Size) {
  require from < questionnaire.design.questions.size and to <= questionnaire.design.questions.size
  claim questionnaire.flow.links(from, to) == links(
    questionnaire.design,
    questionnaire.design.questions[from].key,
    key_at(questionnaire.design.questions, to),
  )
}

pub proof fn routes_agree(questionnaire: Questionnaire, keys: [Text], stops: [Size]) {
  require are_keys_of(questionnaire.design, keys, stops)
  claim can_ask(questionnaire.design, keys) == questionnaire.flow.starts_an_interview(stops)
  claim asks_twice(keys) == has_repeat(stops)

  prove every i in 1..stops.size {
    questionnaire.flow.links(stops[i - 1], stops[i])
      == links(questionnaire.design, keys[i - 1], keys[i])
  }
}

spec fn keys_for(design: Design, stops: [Size]) -> Asked {
  require every stop in stops { stop < design.questions.size }
  claim are_keys_of(design, result.keys, stops)
  decreases stops.size

  last = stops.last() else return Asked { keys: [] }
  Asked { keys: keys_for(design, stops[..stops.size - 1]).keys + [design.questions[last].key] }
}

spec fn stops_for(questionnaire: Questionnaire, keys: [Text]) -> Route {
  require every key in keys { has_question(questionnaire.design.questions, key) }
  claim are_keys_of(questionnaire.design, keys, result.stops)
  decreases keys.size

  last = keys.last() else return Route { stops: [] }
  stop = questionnaire.design.questions.find_where(question => question.key == last) else 0
  Route { stops: stops_for(questionnaire, keys[..keys.size - 1]).stops + [stop] }
}

pub proof fn reach_agrees(questionnaire: Questionnaire, at: Size) {
  require at < questionnaire.design.questions.size
  claim questionnaire.flow.can_reach(0, at)
    == is_reachable(questionnaire.design, questionnaire.design.questions[at].key)

  (design, flow, key) =
    (questionnaire.design, questionnaire.flow, questionnaire.design.questions[at].key)
  prove every route: Route {
    if flow.is_route(route.stops, 0, at) { is_reachable(design, key) }
  } by {
    asked = keys_for(design, route.stops)
    routes_agree(questionnaire, asked.keys, route.stops)
  }

  prove every asked: Asked {
    if can_lead_to(design, asked.keys, key) { flow.can_reach(0, at) }
  } by {
    route = stops_for(questionnaire, asked.keys)
    routes_agree(questionnaire, asked.keys, route.stops)
  }
}

pub proof fn endings_agree(questionnaire: Questionnaire) {
  claim questionnaire.flow.every_route_ends() == every_route_ends(questionnaire.design)

  (design, flow) = (questionnaire.design, questionnaire.flow)
  prove every route: Route {
    if flow.starts_an_interview(route.stops) and has_repeat(route.stops) {
      not every_route_ends(design)
    }
  } by {
    stops = if route.stops[route.stops.size - 1] == flow.nodes.size {
      route.stops[..route.stops.size - 1]
    } else {
      route.stops
    }

    asked = keys_for(design, stops)
    routes_agree(questionnaire, asked.keys, stops)
  }

  prove every asked: Asked {
    if can_ask(design, asked.keys) and asks_twice(asked.keys) { not flow.every_route_ends() }
  } by {
    route = stops_for(questionnaire, asked.keys)
    routes_agree(questionnaire, asked.keys, route.stops)
  }
}

pub proof fn unsafe_quotes_agree(questionnaire: Questionnaire, at: Size, other: Size) {
  require at < questionnaire.design.questions.size and other < questionnaire.design.questions.size
  claim is_unsafe_quote(
    questionnaire.design,
    questionnaire.design.questions[at],
    questionnaire.design.questions[other],
  )
    == (questionnaire.flow.nodes[at].quotes.has(other)
      and questionnaire.flow.can_avoid(0, at, other))

  (design, flow) = (questionnaire.design, questionnaire.flow)
  (key, quoted) = (design.questions[at].key, design.questions[other].key)
  prove every route: Route {
    if flow.is_route(route.stops, 0, at) and not passes(route.stops, other) {
      any asked: Asked { is_bypass(design, asked.keys, key, quoted) }
    }
  } by {
    found = keys_for(design, route.stops)
    routes_agree(questionnaire, found.keys, route.stops)
    prove is_bypass(design, found.keys, key, quoted)
  }

  prove every asked: Asked {
    if is_bypass(design, asked.keys, key, quoted) { flow.can_avoid(0, at, other) }
  } by {
    route = stops_for(questionnaire, asked.keys)
    routes_agree(questionnaire, asked.keys, route.stops)
    prove flow.is_route(route.stops, 0, at) and not passes(route.stops, other)
  }
}

// A route to the end, and its questions' keys.
pub proof fn whole_routes_agree(questionnaire: Questionnaire, keys: [Text], stops: [Size]) {
  require stops.last() == questionnaire.flow.nodes.size
  require are_keys_of(questionnaire.design, keys, stops[..stops.size - 1])
  claim is_whole_route(questionnaire.design, keys)
    == questionnaire.flow.is_route(stops, 0, questionnaire.flow.nodes.size)
  claim seconds_along(questionnaire.design, keys) == questionnaire.flow.seconds_along(stops)

  asked = stops[..stops.size - 1]
  routes_agree(questionnaire, keys, asked)
  times_agree(questionnaire, keys, asked)
  if asked.last() is some(last) {
    links_agree(questionnaire, last, questionnaire.flow.nodes.size)
  }
}

proof fn times_agree(questionnaire: Questionnaire, keys: [Text], stops: [Size]) {
  require are_keys_of(questionnaire.design, keys, stops)
  claim seconds_along(questionnaire.design, keys) == questionnaire.flow.seconds_along(stops)
  decreases stops.size

  if stops.size > 0 {
    times_agree(questionnaire, keys[..keys.size - 1], stops[..stops.size - 1])
  }
}

// Limits on the flow's routes are limits on the design's.
pub proof fn limits_carry_over(questionnaire: Questionnaire, least: Int, most: Int) {
  require every route: Route {
    if questionnaire.flow.is_route(route.stops, 0, questionnaire.flow.nodes.size) {
      least <= questionnaire.flow.seconds_along(route.stops) <= most
    }
  }

  claim every asked: Asked {
    if is_whole_route(questionnaire.design, asked.keys) {
      least <= seconds_along(questionnaire.design, asked.keys) <= most
    }
  } by {
    route = Route { stops: stops_for(questionnaire, asked.keys).stops + [questionnaire.flow.end()] }
    whole_routes_agree(questionnaire, asked.keys, route.stops)
  }
}
