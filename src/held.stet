// Packs whether each of the conditions in play holds into one number, whose lowest bit is for the
// first, and carries that from one question to the next.
part proofs/held

import ./flow { Condition, Step }
import ./in_play { max_conditions }

// Where a condition's bit comes from: the position of a known condition, or one of the two below.
pub type Source = Int where 0 <= it <= never_set

// These are the two positions just above those that conditions can have.
const always_set = max_conditions
const never_set = max_conditions + 1

pub fn after(conditions: [Condition], steps: [Step]) -> Size {
  claim result == of(conditions, steps)

  var bits: Size = 0
  for condition in reverse conditions { bits = 2 * bits + Int(condition.is_met(steps)) }

  bits
}

// How to work out the `wanted` conditions from the `known` ones, and perhaps one more step.
pub fn sources(known: [Condition], step: Step?, wanted: [Condition]) -> List<Source> {
  require known.size <= max_conditions
  claim are_sources(known, step, wanted, result)

  wanted.map(condition => find_source(known, step, condition))
}

fn find_source(known: [Condition], step: Step?, condition: Condition) -> Source {
  require known.size <= max_conditions
  claim result == source_of(known, step, condition)

  if step is some(taken) and condition.is_met([taken]) { return always_set }
  known.find(condition) else never_set
}

// With the bit at `always_set` turned on, one shift reads any kind of source. So the loop in
// `carry`, which runs for each response in each situation, needs no branch.
pub fn has(bits: Size, source: Source) -> Bool {
  claim result == reads(bits, source)

  ((bits + (1 << always_set)) >> source) % 2 == 1
}

pub fn carry(bits: Size, from: [Source]) -> Size {
  require from.size <= max_conditions
  claim result == carried_by(bits, from)

  var carried: Size = 0
  for at, source in reverse from {
    invariant carried == packed(from.map(each => reads(bits, each))[at..])

    carried = 2 * carried + Int(has(bits, source))
  }

  carried
}

expect carry(0b101, [2, 1, always_set, never_set, 0]) == 0b10101

// ## The terms that claims use

pub spec fn of(conditions: [Condition], steps: [Step]) -> Int {
  packed(conditions.map(each => each.holds(steps)))
}

pub spec fn packed(flags: [Bool]) -> Int {
  claim result >= 0

  if flags.size == 0 { 0 } else { Int(flags[0]) + 2 * packed(flags[1..]) }
}

spec fn is_set(bits: Int, at: Int) -> Bool { at >= 0 and (bits >> at) % 2 == 1 }

pub spec fn reads(bits: Int, source: Int) -> Bool { is_set(bits + (1 << max_conditions), source) }

pub spec fn carried_by(bits: Int, from: [Source]) -> Int {
  packed(from.map(each => reads(bits, each)))
}

pub spec fn source_of(known: [Condition], step: Step?, condition: Condition) -> Int {
  if step is some(taken) and condition.accepts(taken) { return always_set }
  known.find(condition) else never_set
}

pub spec fn are_sources(
  known: [Condition],
  step: Step?,
  wanted: [Condition],
  found: [Source],
) -> Bool {
  found.size == wanted.size
    and every at, condition in wanted { found[at] == source_of(known, step, condition) }
}
