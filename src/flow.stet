// A questionnaire without its words: questions numbered from 0, and the skip rules between them.
// Every interview starts at question 0. The number after the last question stands for the end.
part proofs/flow

pub type Seconds = Int where 1 <= it <= 3600

// `is_met_by` says, for each response to the question, whether it makes the condition hold.
pub data Condition { question: Size, is_met_by: List<Bool> }

// A question's `ask_if`. When it fails, the interview goes on to `otherwise`.
pub data Gate { needs_all: Bool, conditions: List<Condition>, otherwise: Size }

// `exits` has, for each possible response, the question that comes next.
pub data Node { seconds: Seconds, exits: List<Size>, quotes: List<Size> = [], gate: Gate? = none }

pub data Flow { nodes: List<Node> }
  where not nodes.is_empty(), every node in nodes { fits(node, nodes.size) }

fn fits(node: Node, end: Size) -> Bool {
  not node.exits.is_empty()
    and (node.exits.all(next => next <= end))
    and (node.quotes.all(quoted => quoted < end))
    and (node.gate is not some(gate)
      or (gate.otherwise <= end and gate.conditions.all(condition => condition.question < end)))
}

pub fn Flow.end(self) -> Size { @nodes.size }

// A question's links are its exits, and then its gate's `otherwise`.
pub fn Node.link_count(self) -> Size { @exits.size + Int(@gate is not none) }

pub fn Node.link(self, at: Size) -> Size {
  require at < @link_count()

  if at == @exits.size and @gate is some(gate) { gate.otherwise } else { @exits[at] }
}

// A question that was asked, and the response to it.
pub data Step { question: Size, response: Size }

pub fn Condition.is_met(self, steps: [Step]) -> Bool {
  claim result == @holds(steps)

  steps.any(step => step.question == @question and @is_met_by[step.response])
}

fn Gate.is_open(self, steps: [Step]) -> Bool {
  claim result == @admits(steps)

  if @needs_all {
    @conditions.all(condition => condition.is_met(steps))
  } else {
    @conditions.any(condition => condition.is_met(steps))
  }
}

// The question to ask after these steps, or the end.
pub fn Flow.next_stop(self, steps: [Step]) -> Size {
  claim result == @stop_after(steps)
  claim @detour(steps, result) is none

  var stop: Size = if steps.last() is some(last) {
    @nodes[last.question].exits[last.response]
  } else {
    0
  }

  var hops_left = @end()
  while stop != @end() and @nodes[stop].gate is some(gate) and not gate.is_open(steps) {
    invariant @first_asked(steps, stop, hops_left) == @stop_after(steps)

    if hops_left == 0 { panic("an open questionnaire has no loop") }
    hops_left -= 1
    stop = gate.otherwise
  }

  stop
}

// ## The terms that claims use for the routes that responses really give

pub spec fn Condition.holds(self, steps: [Step]) -> Bool {
  any step in steps { @accepts(step) }
}

pub spec fn Condition.accepts(self, step: Step) -> Bool {
  step.question == @question and @is_met_by.get(step.response) == true
}

pub spec fn Gate.admits(self, steps: [Step]) -> Bool {
  if @needs_all {
    every condition in @conditions { condition.holds(steps) }
  } else {
    any condition in @conditions { condition.holds(steps) }
  }
}

// Where the interview goes if this stop is passed over after these steps, or none if it isn't.
pub spec fn Flow.detour(self, steps: [Step], stop: Int) -> Size? {
  gate = try (try @nodes.get(stop)).gate
  if gate.admits(steps) { none } else { gate.otherwise }
}

pub spec fn Flow.first_asked(self, steps: [Step], from: Size, hops_left: Int) -> Size {
  claim if from <= @nodes.size { result <= @nodes.size }
  decreases hops_left

  if hops_left > 0 and @detour(steps, from) is some(next) {
    return @first_asked(steps, next, hops_left - 1)
  }

  from
}

// Where the skip rules lead from the last step.
pub spec fn Flow.exit_after(self, steps: [Step]) -> Size {
  last = steps.last() else return 0
  node = @nodes.get(last.question) else return 0
  node.exits.get(last.response) else 0
}

// Only a loop could pass over more questions than there are.
pub spec fn Flow.stop_after(self, steps: [Step]) -> Size {
  @first_asked(steps, @exit_after(steps), @nodes.size)
}

// An interview can begin with these steps.
pub spec fn Flow.allows(self, steps: [Step]) -> Bool {
  every i, step in steps {
    step.question == @stop_after(steps[..i])
      and step.question < @nodes.size
      and step.response < @nodes[step.question].exits.size
  }
}

// A list of steps with no limit on its length, for a claim about all responses.
pub spec data Given { steps: List<Step> }

// The stops are the questions that these steps answer, and then the one that they lead to.
pub spec fn Flow.is_trace(self, steps: [Step], stops: [Size]) -> Bool {
  @allows(steps)
    and stops.size == steps.size + 1
    and stops[steps.size] == @stop_after(steps)
    and every i, step in steps { stops[i] == step.question }
}

// Some responses have an interview ask just these questions, as far as `to`, which may be the end.
pub spec fn Flow.can_take(self, stops: [Size], to: Int) -> Bool {
  stops.size > 0
    and stops[stops.size - 1] == to
    and any given: Given { @is_trace(given.steps, stops) }
}

// Some more responses after these steps would have the question asked.
pub spec fn Flow.may_yet_ask(self, steps: [Step], question: Int) -> Bool {
  any given: Given {
    steps.is_prefix_of(given.steps)
      and @allows(given.steps)
      and @stop_after(given.steps) == question
  }
}

pub spec fn answers(steps: [Step], question: Int) -> Bool {
  any step in steps { step.question == question }
}

// Some responses lead to the stop, and none of them is to this question.
pub spec fn Flow.can_miss(self, stop: Int, question: Int) -> Bool {
  any given: Given {
    @allows(given.steps) and @stop_after(given.steps) == stop and not answers(given.steps, question)
  }
}

// ## The terms that claims use for routes by links alone

pub spec fn Flow.links(self, from: Int, to: Int) -> Bool {
  0 <= from < @nodes.size and any at in 0..@nodes[from].link_count() { @nodes[from].link(at) == to }
}

// Each of these stops has a link to the one after it. The last may be the end.
pub spec fn Flow.is_route(self, stops: [Size], from: Int, to: Int) -> Bool {
  stops.size > 0
    and stops[0] == from
    and stops[stops.size - 1] == to
    and every i in 1..stops.size { @links(stops[i - 1], stops[i]) }
}

pub spec fn Flow.starts_an_interview(self, stops: [Size]) -> Bool {
  stops.size > 0 and @is_route(stops, 0, stops[stops.size - 1])
}

// A list of stops with no limit on its length, for a claim about all routes.
pub spec data Route { stops: List<Size> }

// The route comes to this question before its last stop.
pub spec fn passes(stops: [Size], question: Int) -> Bool {
  any i in 0..stops.size - 1 { stops[i] == question }
}

// The route comes back to a question, so the same responses would go round for ever.
pub spec fn has_repeat(stops: [Size]) -> Bool {
  any j in 0..stops.size {
    any i in 0..j { stops[i] == stops[j] }
  }
}

// It starts an interview, and its last stop is one that it has passed.
pub spec fn Flow.is_endless(self, stops: [Size]) -> Bool {
  @starts_an_interview(stops) and has_repeat(stops) and passes(stops, stops[stops.size - 1])
}

// Every question has an exit, so a route that can't repeat one has to come to the end.
pub spec fn Flow.every_route_ends(self) -> Bool {
  every route: Route {
    if @starts_an_interview(route.stops) { not has_repeat(route.stops) }
  }
}

pub spec fn Flow.seconds_at(self, stop: Int) -> Int {
  if 0 <= stop < @nodes.size { @nodes[stop].seconds } else { 0 }
}

pub spec fn Flow.seconds_along(self, stops: [Size]) -> Int { stops.sum(stop => @seconds_at(stop)) }

pub spec fn Flow.can_reach(self, from: Int, to: Int) -> Bool {
  any route: Route { @is_route(route.stops, from, to) }
}

pub spec fn Flow.comes_after(self, stop: Int, question: Int) -> Bool {
  stop != question and @can_reach(question, stop)
}

// Links lead to the stop from the first question, and from each one that these steps answer.
pub spec fn Flow.is_beyond(self, stop: Int, steps: [Step]) -> Bool {
  @can_reach(0, stop) and every step in steps { @comes_after(stop, step.question) }
}

pub spec fn Flow.can_avoid(self, from: Int, to: Int, question: Int) -> Bool {
  any route: Route {
    @is_route(route.stops, from, to) and not passes(route.stops, question)
  }
}

// ## The terms that claims use for the check

// It goes by the routes that responses give, or by links alone if there's a loop.
pub spec fn Flow.is_checked_route(self, stops: [Size], to: Int) -> Bool {
  if @every_route_ends() { @can_take(stops, to) } else { @is_route(stops, 0, to) }
}

pub spec fn Flow.is_reachable(self, question: Int) -> Bool {
  any route: Route { @is_checked_route(route.stops, question) }
}

pub spec fn Flow.can_bypass(self, question: Int, other: Int) -> Bool {
  any route: Route {
    @is_checked_route(route.stops, question) and not passes(route.stops, other)
  }
}

// Every route to a question has already asked each question that it quotes.
pub spec fn Flow.quotes_are_safe(self) -> Bool {
  every question, node in @nodes {
    every quoted in node.quotes { not @can_bypass(question, quoted) }
  }
}

pub spec fn Flow.is_sound(self) -> Bool {
  (every question in 0..@nodes.size { @is_reachable(question) })
    and @every_route_ends()
    and @quotes_are_safe()
}
