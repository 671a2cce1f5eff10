// Lists the situations that an interview can be in, and says where each response leads. Two
// interviews in the same situation have the same routes ahead, however they came to it. So one pass
// over the situations covers every route, and a question has at most 1,024 of them.
import ./flow { Condition, Flow, Step }
import ./held { Source }
import ./in_play
import ./ordering

// A stop, and which of the conditions in play there hold.
pub data Situation { stop: Size, held: Size }

// Where a response leads, and what it does to the conditions.
data Move { to: Size, sources: List<Source> }

// A move for each of a question's responses, and the first response that makes each move.
data Moves { by_response: List<Move>, distinct: List<Size> }

// `all` has the end, and then the situations whose question is asked, though no responses may lead
// to some of those. Each comes after all that it leads to, and is known by its position. For a stop
// and its `held`, `arrivals` has that number, once any questions have been passed over.
pub type Situations {
  pub readonly flow: Flow,
  pub readonly in_play: List<List<Condition>>,
  pub readonly all: List<Situation>,
  arrivals: List<List<Size>>,
  moves: List<Moves>,
}

pub data Loop { route: List<Size> }

// Fails if the flow has a loop.
pub fn Situations.new(take flow: Flow) -> Situations {
  order = match ordering.sort(flow) {
    :sorted(sorted) => sorted
    :loops(route) => fail Loop { route }
  }

  conditions = in_play.find(flow) catch _ { panic("a saved design has at most ten in play") }
  (all, arrivals) = list_all(flow, conditions, order)
  moves = List.filled_by(flow.end(), question => list_moves(flow, conditions, question))
  Situations { flow, in_play: conditions, all, arrivals, moves }
}

pub fn Situations.of_open(take flow: Flow) -> Situations {
  claim result.flow == old flow

  Situations(flow) catch _ { panic("an open questionnaire has no loop") }
}

fn list_all(
  flow: Flow,
  conditions: [List<Condition>],
  order: [Size],
) -> (List<Situation>, List<List<Size>>) {
  var all: List<Situation> = [Situation { stop: flow.end(), held: 0 }]
  var arrivals: List<List<Size>> = List.filled(flow.end() + 1, [])
  arrivals[flow.end()] = [0]
  for stop in order {
    arrivals[stop] = list_at(flow, conditions, arrivals, stop, edit all)
  }

  (all, arrivals)
}

// Adds one question's situations to `all`, and returns its arrivals.
fn list_at(
  flow: Flow,
  conditions: [List<Condition>],
  arrivals: [List<Size>],
  stop: Size,
  edit all: List<Situation>,
) -> List<Size> {
  var numbers = List<Size>()
  for bits, detour in list_detours(flow, conditions, stop) {
    if detour is some(next) {
      numbers.push(arrivals[next.stop][next.held])
    } else {
      numbers.push(all.size)
      all.push(Situation { stop, held: bits })
    }
  }

  numbers
}

// For each `held` of a question, where it leads if it's passed over, or none if it's asked.
fn list_detours(flow: Flow, conditions: [List<Condition>], stop: Size) -> List<Situation?> {
  count = 1 << conditions[stop].size
  gate = flow.nodes[stop].gate else return List.filled(count, none)
  needed = held.sources(conditions[stop], none, gate.conditions)
  carried = held.sources(conditions[stop], none, conditions[gate.otherwise])
  List.filled_by(count, bits => {
    is_asked = if gate.needs_all {
      needed.all(source => held.has(bits, source))
    } else {
      needed.any(source => held.has(bits, source))
    }

    if is_asked {
      none
    } else {
      Situation { stop: gate.otherwise, held: held.carry(bits, carried) }
    }
  })
}

fn list_moves(flow: Flow, conditions: [List<Condition>], question: Size) -> Moves {
  var moves = Moves { by_response: [], distinct: [] }
  for response, to in flow.nodes[question].exits {
    step = Step { question, response }
    move = Move { to, sources: held.sources(conditions[question], step, conditions[to]) }
    if not moves.distinct.any(other => moves.by_response[other] == move) {
      moves.distinct.push(response)
    }

    moves.by_response.push(move)
  }

  moves
}

// The situation that every interview starts in.
pub fn Situations.first(self) -> Size { @after([]) }

// The situation of an interview that has taken these steps.
pub fn Situations.after(self, steps: [Step]) -> Size {
  stop = @flow.next_stop(steps)
  @number_of(Situation { stop, held: held.after(@in_play[stop], steps) })
}

pub fn Situations.number_of(self, situation: Situation) -> Size {
  @arrivals[situation.stop][situation.held]
}

// A situation's responses in order, leaving out any that does just what an earlier one does.
pub fn Situations.responses(self, number: Size) -> [Size] {
  stop = @all[number].stop
  if stop == @flow.end() { [] } else { @moves[stop].distinct }
}

pub fn Situations.follow(self, number: Size, response: Size) -> Size {
  from = @all[number]
  move = @moves[from.stop].by_response[response]
  @arrivals[move.to][held.carry(from.held, move.sources)]
}

// ## The terms that claims use

// These steps lead to the situation's stop, and make just its conditions hold.
pub spec fn Situations.describes(self, situation: Situation, steps: [Step]) -> Bool {
  situation.stop == @flow.stop_after(steps)
    and @in_play.get(situation.stop) is some(conditions)
    and situation.held == held.of(conditions, steps)
}
