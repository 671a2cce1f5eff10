// Lists the situations that an interview can be in, and says where each response leads. Two
// interviews in the same situation have the same routes ahead, however they came to it. So one pass
// over the situations covers every route, and a question has one for each way that its conditions
// in play can hold.
part proofs/situations

import ./flow { Condition, Flow, Gate, Given, Step }
import ./held { Source }
import ./in_play
import ./ordering

// A stop, and which of the conditions in play there hold.
pub data Situation { stop: Size, held: Size }

// Where a response leads, and what it does to the conditions.
data Move { to: Size, sources: List<Source> }

// A move for each of a question's responses, and the first response that makes each move.
data Moves { by_response: List<Move>, distinct: List<Size> }

// `all` has the end, and then the situations whose question is asked, though no responses may lead
// to some of those. Each comes after all that it leads to, and is known by its position. For a stop
// and its `held`, `arrivals` has that number, once any questions have been passed over.
pub type Situations {
  pub readonly flow: Flow,
  pub readonly in_play: List<List<Condition>>,
  pub readonly all: List<Situation>,
  arrivals: List<List<Size>>,
  moves: List<Moves>,
}
  claim is_ready(@flow, @in_play) and are_arrivals(@flow, @in_play, @all, @arrivals)
  claim @moves.size == @flow.nodes.size
    and every question, listed in @moves { are_moves(@flow, @in_play, question, listed) }

pub data Loop { route: List<Size> }

// Fails if the flow has a loop.
pub fn Situations.new(take flow: Flow) -> Situations {
  claim if succeeds { result.flow == old flow }
  claim if fails Loop { route } {
    not (old flow).every_route_ends() and (old flow).is_endless(route)
  }

  order = match ordering.sort(flow) {
    :sorted(sorted) => sorted
    :loops(route) => fail Loop { route }
  }

  conditions = in_play.find(flow) catch _ { panic("a saved design has at most ten in play") }
  (all, arrivals) = list_all(flow, conditions, order)
  moves = List.filled_by(flow.end(), question => list_moves(flow, conditions, question))
  Situations { flow, in_play: conditions, all, arrivals, moves }
}

pub fn Situations.of_open(take flow: Flow) -> Situations {
  claim result.flow == old flow

  Situations(flow) catch _ { panic("an open questionnaire has no loop") }
}

fn list_all(
  flow: Flow,
  conditions: [List<Condition>],
  order: [Size],
) -> (List<Situation>, List<List<Size>>) {
  proved require is_ready(flow, conditions)
  claim are_arrivals(flow, conditions, result.0, result.1)

  var all: List<Situation> = [Situation { stop: flow.end(), held: 0 }]
  var arrivals: List<List<Size>> = List.filled(flow.end() + 1, [])
  arrivals[flow.end()] = [0]
  for stop in order {
    arrivals[stop] = list_at(flow, conditions, arrivals, stop, edit all)
  }

  (all, arrivals)
}

// Adds one question's situations to `all`, and returns its arrivals.
fn list_at(
  flow: Flow,
  conditions: [List<Condition>],
  arrivals: [List<Size>],
  stop: Size,
  edit all: List<Situation>,
) -> List<Size> {
  proved require is_ready(flow, conditions) and are_arrivals(flow, conditions, all, arrivals)
  require stop < flow.nodes.size
  claim are_arrivals(flow, conditions, all, arrivals)
  claim are_arrivals_at(flow, conditions, all, stop, result)

  var numbers = List<Size>()
  for bits, detour in list_detours(flow, conditions, stop) {
    invariant numbers.size == bits and are_arrivals_at(flow, conditions, all, stop, numbers)

    here = Situation { stop, held: bits }
    if detour is some(next) {
      number = arrivals[next.stop][next.held]
      proof lands_after_detour(flow, conditions, here, next, all[number])
      numbers.push(number)
    } else {
      proof lands_at_once(flow, conditions, here)
      numbers.push(all.size)
      all.push(here)
    }
  }

  numbers
}

// For each `held` of a question, where it leads if it's passed over, or none if it's asked.
fn list_detours(flow: Flow, conditions: [List<Condition>], stop: Size) -> List<Situation?> {
  proved require is_ready(flow, conditions) and stop < flow.nodes.size
  claim every bits, detour in result { is_detour(flow, conditions, stop, bits, detour) }

  count = 1 << conditions[stop].size
  gate = flow.nodes[stop].gate else return List.filled(count, none)
  needed = held.sources(conditions[stop], none, gate.conditions)
  carried = held.sources(conditions[stop], none, conditions[gate.otherwise])
  var detours = List<Situation?>()
  for bits in 0..count {
    invariant detours.size == bits

    detour: Situation? = if is_asked(gate.needs_all, needed, bits) {
      none
    } else {
      Situation { stop: gate.otherwise, held: held.carry(bits, carried) }
    }

    proof detour_is_right(flow, conditions, stop, gate, needed, carried, bits, detour)
    detours.push(detour)
  }

  detours
}

fn is_asked(needs_all: Bool, needed: [Source], bits: Size) -> Bool {
  claim result == are_enough(needs_all, needed, bits)

  if needs_all {
    needed.all(source => held.has(bits, source))
  } else {
    needed.any(source => held.has(bits, source))
  }
}

fn list_moves(flow: Flow, conditions: [List<Condition>], question: Size) -> Moves {
  claim are_moves(flow, conditions, question, result)

  var moves = Moves { by_response: [], distinct: [] }
  for response, to in flow.nodes[question].exits {
    invariant moves.by_response.size == response and moves.lists_each()
    invariant every done, each in moves.by_response {
      is_move(flow, conditions, question, done, each)
    }

    step = Step { question, response }
    move = Move { to, sources: held.sources(conditions[question], step, conditions[to]) }
    if not moves.distinct.any(other => moves.by_response[other] == move) {
      moves.distinct.push(response)
    }

    moves.by_response.push(move)
  }

  moves
}

// The situation that every interview starts in.
pub fn Situations.first(self) -> Size {
  claim @is_after(result, [])

  @after([])
}

// The situation of an interview that has taken these steps.
pub fn Situations.after(self, steps: [Step]) -> Size {
  proved require @flow.allows(steps)
  claim @is_after(result, steps)

  stop = @flow.next_stop(steps)
  situation = Situation { stop, held: held.after(@in_play[stop], steps) }
  number = @number_of(situation)
  proof @number_is_right(situation, steps)
  number
}

pub fn Situations.number_of(self, situation: Situation) -> Size {
  claim result == @arrival(situation.stop, situation.held)

  @arrivals[situation.stop][situation.held]
}

// A situation's responses in order, leaving out any that does just what an earlier one does.
pub fn Situations.responses(self, number: Size) -> [Size] {
  claim every response in result { response < @response_count(number) }
  claim every response in 0..@response_count(number) {
    any listed in result { @next(number, listed) == @next(number, response) }
  }

  stop = @all[number].stop
  if stop == @flow.end() { [] } else { @moves[stop].distinct }
}

pub fn Situations.follow(self, number: Size, response: Size) -> Size {
  claim result == @next(number, response) and response < @response_count(number)

  from = @all[number]
  move = @moves[from.stop].by_response[response]
  @arrivals[move.to][held.carry(from.held, move.sources)]
}

// ## The terms that claims use

// These steps lead to the situation's stop, and make just its conditions hold.
pub spec fn Situations.describes(self, situation: Situation, steps: [Step]) -> Bool {
  situation.stop == @flow.stop_after(steps)
    and @in_play.get(situation.stop) is some(conditions)
    and situation.held == held.of(conditions, steps)
}

// An interview can take these steps, and is then in the situation with this number.
pub spec fn Situations.is_after(self, number: Int, steps: [Step]) -> Bool {
  0 <= number < @all.size and @flow.allows(steps) and @describes(@all[number], steps)
}

pub spec fn Situations.response_count(self, number: Int) -> Int {
  from = @all.get(number) else return 0
  if @flow.nodes.get(from.stop) is some(node) { node.exits.size } else { 0 }
}

// This and `next` are -1 where the code would panic.
pub spec fn Situations.arrival(self, stop: Int, bits: Int) -> Int {
  if 0 <= stop < @arrivals.size and 0 <= bits < @arrivals[stop].size {
    @arrivals[stop][bits]
  } else {
    -1
  }
}

pub spec fn Situations.next(self, number: Int, response: Int) -> Int {
  opaque

  from = @all.get(number) else return -1
  listed = @moves.get(from.stop) else return -1
  move = listed.by_response.get(response) else return -1
  @arrival(move.to, held.carried_by(from.held, move.sources))
}
