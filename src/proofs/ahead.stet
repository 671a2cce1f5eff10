part of ahead

pub proof fn applies(situations: Situations, number: Int, stops: BitSet, steps: [Step]) {
  require is_of(situations, number, stops) and situations.is_after(number, steps)
  claim are_ahead(situations.flow, steps, stops)
}

proof fn gathering_is_right(situations: Situations, found: [BitSet], from: Size, stops: BitSet) {
  require every number, each in found { is_of(situations, number, each) }
  require gathers(situations, found, from, stops)
  claim is_of(situations, from, stops)

  prove every given: Given {
    every stop: Size {
      if situations.is_after(from, given.steps) {
        stops.has(stop) == situations.flow.may_yet_ask(given.steps, stop)
      }
    }
  } by {
    gathers_no_more(situations, found, from, stops, given.steps, stop)
    gathers_no_less(situations, found, from, stops, given.steps, stop)
  }
}

proof fn gathers_no_more(
  situations: Situations,
  found: [BitSet],
  from: Size,
  stops: BitSet,
  steps: [Step],
  stop: Size,
) {
  require every number, each in found { is_of(situations, number, each) }
  require gathers(situations, found, from, stops) and situations.is_after(from, steps)
  claim if stops.has(stop) { situations.flow.may_yet_ask(steps, stop) }

  prove every response in 0..situations.response_count(from) {
    if was_found(found, situations.next(from, response), stop) {
      situations.flow.may_yet_ask(steps, stop)
    }
  } by {
    step = Step { question: situations.all[from].stop, response }
    situations.next_is_right(from, steps, response)
    situations.flow.lay_ahead_before(steps, step, stop)
  }
}

proof fn gathers_no_less(
  situations: Situations,
  found: [BitSet],
  from: Size,
  stops: BitSet,
  steps: [Step],
  stop: Size,
) {
  require every number, each in found { is_of(situations, number, each) }
  require gathers(situations, found, from, stops) and situations.is_after(from, steps)
  claim if situations.flow.may_yet_ask(steps, stop) { stops.has(stop) }

  flow = situations.flow
  prove every whole: Given {
    if steps.is_prefix_of(whole.steps)
        and flow.allows(whole.steps)
        and flow.stop_after(whole.steps) == stop {
      stops.has(stop)
    }
  } by {
    if steps.size < whole.steps.size {
      situations.goes_on(from, whole.steps, steps.size)
      next = situations.next(from, whole.steps[steps.size].response)
      longer = whole.steps[..steps.size + 1]
      applies(situations, next, found[next], longer)
      prove was_found(found, next, stop)
    }
  }
}
