// Packs whether each of the conditions in play holds into one number, whose lowest bit is for the
// first, and carries that from one question to the next.
part proofs/held

import ./flow { Condition, Step }

// Where a condition's bit comes from: one of the ten that a number has, or one of these.
pub type Source = Int where 0 <= it <= 11

const always_set = 10
const never_set = 11

pub fn after(conditions: [Condition], steps: [Step]) -> Size {
  claim result == of(conditions, steps)

  var bits: Size = 0
  for condition in reverse conditions { bits = 2 * bits + Int(condition.is_met(steps)) }

  bits
}

// How to work out the `wanted` conditions from the `known` ones, and perhaps one more step.
pub fn sources(known: [Condition], step: Step?, wanted: [Condition]) -> List<Source> {
  require known.size <= 10
  claim are_sources(known, step, wanted, result)

  wanted.map(condition => find_source(known, step, condition))
}

fn find_source(known: [Condition], step: Step?, condition: Condition) -> Source {
  require known.size <= 10
  claim result == source_of(known, step, condition)

  if step is some(taken) and condition.is_met([taken]) { return always_set }
  known.find(condition) else never_set
}

pub fn has(bits: Size, source: Source) -> Bool {
  claim result == reads(bits, source)

  ((bits + (1 << always_set)) >> source) % 2 == 1
}

pub fn carry(bits: Size, from: [Source]) -> Size {
  require from.size <= 10
  claim result == carried_by(bits, from)

  var carried: Size = 0
  for at, source in reverse from {
    invariant carried == packed(from.map(each => reads(bits, each))[at..])

    carried = 2 * carried + Int(has(bits, source))
  }

  carried
}

expect carry(0b101, [2, 1, always_set, never_set, 0]) == 0b10101

// ## The terms that claims use

pub spec fn of(conditions: [Condition], steps: [Step]) -> Int {
  packed(conditions.map(each => each.holds(steps)))
}

pub spec fn packed(flags: [Bool]) -> Int {
  claim result >= 0

  if flags.size == 0 { 0 } else { Int(flags[0]) + 2 * packed(flags[1..]) }
}

spec fn is_set(bits: Int, at: Int) -> Bool { at >= 0 and (bits >> at) % 2 == 1 }

pub spec fn reads(bits: Int, source: Int) -> Bool { is_set(bits + 1024, source) }

pub spec fn carried_by(bits: Int, from: [Source]) -> Int {
  packed(from.map(each => reads(bits, each)))
}

pub spec fn source_of(known: [Condition], step: Step?, condition: Condition) -> Int {
  if step is some(taken) and condition.accepts(taken) { return always_set }
  known.find(condition) else never_set
}

pub spec fn are_sources(
  known: [Condition],
  step: Step?,
  wanted: [Condition],
  found: [Source],
) -> Bool {
  found.size == wanted.size
    and every at, condition in wanted { found[at] == source_of(known, step, condition) }
}
