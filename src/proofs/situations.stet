part of situations

// ## What the tables hold

spec fn is_ready(flow: Flow, conditions: [List<Condition>]) -> Bool {
  flow.every_route_ends() and in_play.are_of(flow, conditions)
}

spec fn held_at(conditions: [List<Condition>], stop: Int, steps: [Step]) -> Int {
  if 0 <= stop < conditions.size { held.of(conditions[stop], steps) } else { -1 }
}

// After these steps, an interview may come to the stop with just these conditions holding.
spec fn fits(
  flow: Flow,
  conditions: [List<Condition>],
  stop: Size,
  bits: Int,
  steps: [Step],
) -> Bool {
  flow.is_beyond(stop, steps) and bits == held_at(conditions, stop, steps)
}

// Every such interview is in this situation, once any questions have been passed over.
spec fn lands_in(
  flow: Flow,
  conditions: [List<Condition>],
  stop: Size,
  bits: Int,
  to: Situation,
) -> Bool {
  opaque

  every given: Given {
    if fits(flow, conditions, stop, bits, given.steps) {
      is_first_asked(flow, conditions, stop, given.steps, to)
    }
  }
}

spec fn is_first_asked(
  flow: Flow,
  conditions: [List<Condition>],
  from: Size,
  steps: [Step],
  to: Situation,
) -> Bool {
  to.stop == flow.first_asked(steps, from, flow.nodes.size)
    and to.held == held_at(conditions, to.stop, steps)
}

spec fn are_arrivals_at(
  flow: Flow,
  conditions: [List<Condition>],
  all: [Situation],
  stop: Size,
  numbers: [Size],
) -> Bool {
  every bits, number in numbers {
    number < all.size and lands_in(flow, conditions, stop, bits, all[number])
  }
}

spec fn are_arrivals(
  flow: Flow,
  conditions: [List<Condition>],
  all: [Situation],
  arrivals: [List<Size>],
) -> Bool {
  arrivals.size == flow.nodes.size + 1 and every stop in 0..flow.nodes.size + 1 {
    are_arrivals_at(flow, conditions, all, stop, arrivals[stop])
  }
}

spec fn is_detour(
  flow: Flow,
  conditions: [List<Condition>],
  stop: Size,
  bits: Int,
  detour: Situation?,
) -> Bool {
  opaque

  every given: Given {
    if fits(flow, conditions, stop, bits, given.steps) {
      is_detour_after(flow, conditions, stop, given.steps, detour)
    }
  }
}

spec fn is_detour_after(
  flow: Flow,
  conditions: [List<Condition>],
  stop: Size,
  steps: [Step],
  detour: Situation?,
) -> Bool {
  next = detour else return flow.detour(steps, stop) is none
  flow.detour(steps, stop) == next.stop and next.held == held_at(conditions, next.stop, steps)
}

spec fn is_move(
  flow: Flow,
  conditions: [List<Condition>],
  question: Size,
  response: Size,
  move: Move,
) -> Bool {
  question < flow.nodes.size
    and flow.nodes[question].exits.get(response) == move.to
    and question < conditions.size
    and move.to < conditions.size
    and held.are_sources(
      conditions[question],
      Step { question, response },
      conditions[move.to],
      move.sources,
    )
}

spec fn Moves.lists_each(self) -> Bool {
  (every listed in @distinct { listed < @by_response.size }) and every move in @by_response {
    any listed in @distinct { @by_response[listed] == move }
  }
}

spec fn are_moves(flow: Flow, conditions: [List<Condition>], question: Size, moves: Moves) -> Bool {
  question < flow.nodes.size
    and moves.by_response.size == flow.nodes[question].exits.size
    and moves.lists_each()
    and every response, move in moves.by_response {
      is_move(flow, conditions, question, response, move)
    }
}

// ## Making them

proof fn link_carries(
  flow: Flow,
  conditions: [List<Condition>],
  steps: [Step],
  from: Size,
  step: Step?,
  to: Size,
  sources: [Source],
) {
  require is_ready(flow, conditions) and flow.is_beyond(from, steps)
  require flow.links(from, to) and to <= flow.nodes.size
  require held.are_sources(conditions[from], step, conditions[to], sources)

  spec later = if step is some(taken) { steps + [taken] } else { steps }
  claim held.carried_by(held_at(conditions, from, steps), sources) == held_at(conditions, to, later)

  prove every condition in conditions[to] {
    conditions[from].has(condition) or not condition.holds(steps)
  } by {
    in_play.none_is_forgotten(flow, steps, from, to, condition)
  }

  held.carry_is_right(conditions[from], steps, step, conditions[to], sources)
}

spec fn are_enough(needs_all: Bool, needed: [Source], bits: Int) -> Bool {
  if needs_all {
    every source in needed { held.reads(bits, source) }
  } else {
    any source in needed { held.reads(bits, source) }
  }
}

proof fn gate_is_right(
  flow: Flow,
  known: [Condition],
  stop: Size,
  gate: Gate,
  needed: [Source],
  steps: [Step],
) {
  require stop < flow.nodes.size and flow.nodes[stop].gate == gate
  require in_play.are_in_play(flow, known, stop)
    and held.are_sources(known, none, gate.conditions, needed)
  claim are_enough(gate.needs_all, needed, held.of(known, steps)) == gate.admits(steps)

  prove every at, condition in gate.conditions {
    held.reads(held.of(known, steps), needed[at]) == condition.holds(steps)
  } by {
    held.source_is_right(known, steps, none, condition)
  }
}

proof fn detour_is_right(
  flow: Flow,
  conditions: [List<Condition>],
  stop: Size,
  gate: Gate,
  needed: [Source],
  carried: [Source],
  bits: Size,
  detour: Situation?,
) {
  require is_ready(flow, conditions) and stop < flow.nodes.size and flow.nodes[stop].gate == gate
  require held.are_sources(conditions[stop], none, gate.conditions, needed)
  require held.are_sources(conditions[stop], none, conditions[gate.otherwise], carried)
  require (detour is none) == are_enough(gate.needs_all, needed, bits)
  require if detour is some(next) {
    next.stop == gate.otherwise and next.held == held.carried_by(bits, carried)
  }

  claim is_detour(flow, conditions, stop, bits, detour)

  prove every given: Given {
    if fits(flow, conditions, stop, bits, given.steps) {
      is_detour_after(flow, conditions, stop, given.steps, detour)
    }
  } by {
    gate_is_right(flow, conditions[stop], stop, gate, needed, given.steps)
    if detour is not none {
      flow.detour_is_a_link(given.steps, stop, gate.otherwise)
      link_carries(flow, conditions, given.steps, stop, none, gate.otherwise, carried)
    }
  }
}

proof fn lands_at_once(flow: Flow, conditions: [List<Condition>], here: Situation) {
  require is_detour(flow, conditions, here.stop, here.held, none)
  claim lands_in(flow, conditions, here.stop, here.held, here)
}

proof fn lands_after_detour(
  flow: Flow,
  conditions: [List<Condition>],
  here: Situation,
  next: Situation,
  to: Situation,
) {
  require flow.every_route_ends() and is_detour(flow, conditions, here.stop, here.held, next)
  require lands_in(flow, conditions, next.stop, next.held, to)
  claim lands_in(flow, conditions, here.stop, here.held, to)

  prove every given: Given {
    if fits(flow, conditions, here.stop, here.held, given.steps) {
      is_first_asked(flow, conditions, here.stop, given.steps, to)
    }
  } by {
    flow.passes_over(given.steps, here.stop, next.stop)
  }
}

// ## Using them

proof fn Situations.arrives(self, stop: Size, steps: [Step]) {
  spec number = @arrival(stop, held_at(@in_play, stop, steps))

  require @flow.is_beyond(stop, steps) and number >= 0

  claim number < @all.size and is_first_asked(@flow, @in_play, stop, steps, @all[number])
}

pub proof fn Situations.number_is_right(self, situation: Situation, steps: [Step]) {
  require @flow.allows(steps) and @describes(situation, steps)
  require @arrival(situation.stop, situation.held) >= 0
  claim @is_after(@arrival(situation.stop, situation.held), steps)

  @flow.steps_go_beyond(steps)
  @arrives(situation.stop, steps)
}

// A response leads to the situation that the interview is really in after it.
pub proof fn Situations.next_is_right(self, number: Size, steps: [Step], response: Size) {
  require @is_after(number, steps) and response < @response_count(number)
  require @next(number, response) >= 0

  spec step = Step { question: @all[number].stop, response }
  claim @is_after(@next(number, response), steps + [step])

  prove are_moves(@flow, @in_play, step.question, @moves[step.question])
  move = @moves[step.question].by_response[response]
  @flow.steps_go_beyond(steps)
  link_carries(@flow, @in_play, steps, step.question, step, move.to, move.sources)
  @arrives(move.to, steps + [step])
}

// The same, for one of a longer list of steps.
pub proof fn Situations.goes_on(self, number: Size, steps: [Step], count: Int) {
  require 0 <= count < steps.size and @flow.allows(steps) and @is_after(number, steps[..count])

  spec response = steps[count].response
  claim steps[count].question == @all[number].stop and response < @response_count(number)
  claim if @next(number, response) >= 0 { @is_after(@next(number, response), steps[..count + 1]) }

  if @next(number, response) >= 0 { @next_is_right(number, steps[..count], response) }
}
