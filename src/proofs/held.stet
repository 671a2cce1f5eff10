part of held

proof fn unpacks(flags: [Bool], at: Int) {
  require 0 <= at < flags.size <= max_conditions
  claim is_set(packed(flags), at) == flags[at]
  decreases at

  if at > 0 { unpacks(flags[1..], at - 1) }
}

proof fn reads_bit(bits: Int, source: Int) {
  require 0 <= bits < (1 << max_conditions) and 0 <= source <= never_set
  claim reads(bits, source)
    == (source == always_set or (source < max_conditions and is_set(bits, source)))
}

// A condition's source says whether it holds after the step, if it's known or didn't hold before.
pub proof fn source_is_right(known: [Condition], steps: [Step], step: Step?, condition: Condition) {
  require known.size <= max_conditions and (known.has(condition) or not condition.holds(steps))
  claim reads(of(known, steps), source_of(known, step, condition))
    == (condition.holds(steps) or (step is some(taken) and condition.accepts(taken)))

  flags = known.map(each => each.holds(steps))
  reads_bit(packed(flags), source_of(known, step, condition))
  if known.find(condition) is some(at) { unpacks(flags, at) }
}

pub proof fn carry_is_right(
  known: [Condition],
  steps: [Step],
  step: Step?,
  wanted: [Condition],
  from: [Source],
) {
  require known.size <= max_conditions and are_sources(known, step, wanted, from)
  require every condition in wanted { known.has(condition) or not condition.holds(steps) }

  spec later = if step is some(taken) { steps + [taken] } else { steps }
  claim carried_by(of(known, steps), from) == of(wanted, later)

  bits = of(known, steps)
  prove every at, condition in wanted { reads(bits, from[at]) == condition.holds(later) } by {
    source_is_right(known, steps, step, condition)
  }
}
