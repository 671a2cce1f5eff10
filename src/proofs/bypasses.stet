part of bypasses

// ## One step of the sweep

spec fn is_recorded(
  situations: Situations,
  arriving: [BitSet],
  before: [BitSet],
  after: [BitSet],
) -> Bool {
  from = arriving.size - 1
  0 <= from < situations.all.size and after.size == before.size and every stop in 0..after.size {
    every question: Size {
      after[stop].has(question)
        == (before[stop].has(question)
          or (stop == situations.all[from].stop and arriving[from].has(question)))
    }
  }
}

spec fn leads(situations: Situations, from: Int, to: Int) -> Bool {
  any response in 0..situations.response_count(from) { situations.next(from, response) == to }
}

spec fn is_passed_on(situations: Situations, before: [BitSet], after: [BitSet]) -> Bool {
  from = after.size
  from == before.size - 1
    and from < situations.all.size
    and (every response in 0..situations.response_count(from) {
      0 <= situations.next(from, response) < from
    })
    and every number in 0..from {
      every question: Size {
        after[number].has(question)
          == (before[number].has(question)
            or (before[from].has(question)
              and question != situations.all[from].stop
              and leads(situations, from, number)))
      }
    }
}

// ## What holds between steps

// Some route comes to the situation without the question.
spec fn arrives_without(situations: Situations, number: Int, question: Size) -> Bool {
  any given: Given {
    situations.is_after(number, given.steps) and not answers(given.steps, question)
  }
}

spec fn are_real(
  situations: Situations,
  arriving: [BitSet],
  by_stop: [BitSet],
  question: Size,
) -> Bool {
  (every number, missed in arriving {
    if missed.has(question) { arrives_without(situations, number, question) }
  })
    and every stop, missed in by_stop {
      if missed.has(question) { situations.flow.can_miss(stop, question) }
    }
}

// This route's stop has the question, or a situation on its way does, which is still to be swept.
spec fn is_covered(
  situations: Situations,
  arriving: [BitSet],
  by_stop: [BitSet],
  question: Size,
  steps: [Step],
) -> Bool {
  stop = situations.flow.stop_after(steps)
  (stop < by_stop.size and by_stop[stop].has(question)) or any number in 0..arriving.size {
    arriving[number].has(question) and is_on_the_way(situations, number, steps)
  }
}

spec fn is_on_the_way(situations: Situations, number: Int, steps: [Step]) -> Bool {
  any count in 0..=steps.size { situations.is_after(number, steps[..count]) }
}

spec fn is_swept_for(
  situations: Situations,
  arriving: [BitSet],
  by_stop: [BitSet],
  question: Size,
) -> Bool {
  are_real(situations, arriving, by_stop, question) and every given: Given {
    if situations.flow.allows(given.steps) and not answers(given.steps, question) {
      is_covered(situations, arriving, by_stop, question, given.steps)
    }
  }
}

spec fn is_swept_to(situations: Situations, arriving: [BitSet], by_stop: [BitSet]) -> Bool {
  opaque

  by_stop.size == situations.flow.nodes.size + 1
    and every question in 0..=situations.flow.nodes.size {
      is_swept_for(situations, arriving, by_stop, question)
    }
}

proof fn sweep_starts(situations: Situations, first: Size, arriving: [BitSet], by_stop: [BitSet]) {
  require situations.is_after(first, []) and first < arriving.size
  require by_stop.size == situations.flow.nodes.size + 1
  require every question in 0..=situations.flow.nodes.size {
    (every number, missed in arriving { missed.has(question) == (number == first) })
      and every missed in by_stop { not missed.has(question) }
  }

  claim is_swept_to(situations, arriving, by_stop)

  prove every given: Given { is_on_the_way(situations, first, given.steps) }
}

proof fn sweep_ends(situations: Situations, arriving: [BitSet], by_stop: [BitSet]) {
  require is_swept_to(situations, arriving, by_stop) and arriving.size == 0
  claim are_missed(situations.flow, by_stop)
}

proof fn sweep_goes_on(
  situations: Situations,
  before: [BitSet],
  stops_before: [BitSet],
  arriving: [BitSet],
  by_stop: [BitSet],
) {
  require is_swept_to(situations, before, stops_before)
  require is_recorded(situations, before, stops_before, by_stop)
    and is_passed_on(situations, before, arriving)
  claim is_swept_to(situations, arriving, by_stop)

  prove every question in 0..=situations.flow.nodes.size {
    is_swept_for(situations, arriving, by_stop, question)
  } by {
    stay_real(situations, before, stops_before, arriving, by_stop, question)
    prove every given: Given {
      if situations.flow.allows(given.steps) and not answers(given.steps, question) {
        is_covered(situations, arriving, by_stop, question, given.steps)
      }
    } by {
      stays_covered(situations, before, stops_before, arriving, by_stop, question, given.steps)
    }
  }
}

proof fn stay_real(
  situations: Situations,
  before: [BitSet],
  stops_before: [BitSet],
  arriving: [BitSet],
  by_stop: [BitSet],
  question: Size,
) {
  require are_real(situations, before, stops_before, question)
  require is_recorded(situations, before, stops_before, by_stop)
    and is_passed_on(situations, before, arriving)
  claim are_real(situations, arriving, by_stop, question)

  from = arriving.size
  if before[from].has(question) {
    if question != situations.all[from].stop {
      prove every response in 0..situations.response_count(from) {
        arrives_without(situations, situations.next(from, response), question)
      } by {
        leaves_without(situations, from, response, question)
      }
    }
  }
}

proof fn leaves_without(situations: Situations, from: Size, response: Size, question: Size) {
  require arrives_without(situations, from, question) and response < situations.response_count(from)
  require question != situations.all[from].stop and situations.next(from, response) >= 0

  spec next = situations.next(from, response)
  claim arrives_without(situations, next, question)

  prove every given: Given {
    if situations.is_after(from, given.steps) and not answers(given.steps, question) {
      arrives_without(situations, next, question)
    }
  } by {
    situations.next_is_right(from, given.steps, response)
  }
}

proof fn stays_covered(
  situations: Situations,
  before: [BitSet],
  stops_before: [BitSet],
  arriving: [BitSet],
  by_stop: [BitSet],
  question: Size,
  steps: [Step],
) {
  require situations.flow.allows(steps) and not answers(steps, question)
  require stops_before.size == situations.flow.nodes.size + 1
  require is_covered(situations, before, stops_before, question, steps)
  require is_recorded(situations, before, stops_before, by_stop)
    and is_passed_on(situations, before, arriving)
  claim is_covered(situations, arriving, by_stop, question, steps)

  from = arriving.size
  prove every count in 0..=steps.size {
    if before[from].has(question) and situations.is_after(from, steps[..count]) {
      is_covered(situations, arriving, by_stop, question, steps)
    }
  } by {
    if count < steps.size {
      situations.goes_on(from, steps, count)
      next = situations.next(from, steps[count].response)
      prove is_on_the_way(situations, next, steps) and leads(situations, from, next)
    }
  }
}
