// One respondent's responses, and the path that the skip rules and conditions make of them.
import ./flow { Flow, Given, Node, Route, Step, has_repeat, passes }

// A response is the position of one of its question's exits. The path lists the questions whose
// responses count, and then the stop where the interview stands, and `steps` has those responses.
// For each question that has a response, `given_for` has those that its quotes had when it was
// given, in the order of the quotes.
pub type Interview {
  pub readonly flow: Flow,
  pub readonly responses: List<Size?>,
  pub readonly given_for: List<List<Size?>>,
  pub readonly path: List<Size>,
  pub readonly steps: List<Step>,
}
  claim are_valid(@flow, @responses) and @given_for.size == @responses.size
  claim is_path(@flow, @responses, @given_for, @path, @steps)

spec fn are_valid(flow: Flow, responses: [Size?]) -> Bool {
  responses.size == flow.nodes.size and every question, given in responses {
    if given is some(response) { response < flow.nodes[question].exits.size }
  }
}

// These are the responses that the question's quotes have now.
spec fn are_quoted_now(node: Node, responses: [Size?], given_for: [Size?]) -> Bool {
  given_for.size == node.quotes.size and every i, quoted in node.quotes {
    responses.get(quoted) is some(response) and response == given_for[i]
  }
}

pub spec fn Interview.has_outdated_answer(self, question: Int) -> Bool {
  0 <= question < @responses.size
    and @responses[question] is not none
    and not are_quoted_now(@flow.nodes[question], @responses, @given_for[question])
}

// The response to a question, or none if it has none or that's outdated.
spec fn current_response(
  flow: Flow,
  responses: [Size?],
  given_for: [List<Size?>],
  question: Int,
) -> Size? {
  node = try flow.nodes.get(question)
  if not are_quoted_now(node, responses, try given_for.get(question)) { return none }
  try responses.get(question)
}

// Each stop is the one that the steps before it lead to, as far as one with no response to follow.
spec fn is_path(
  flow: Flow,
  responses: [Size?],
  given_for: [List<Size?>],
  stops: [Size],
  steps: [Step],
) -> Bool {
  starts_the_path(flow, responses, given_for, stops, steps)
    and current_response(flow, responses, given_for, stops[steps.size]) is none
}

spec fn starts_the_path(
  flow: Flow,
  responses: [Size?],
  given_for: [List<Size?>],
  stops: [Size],
  steps: [Step],
) -> Bool {
  stops.size == steps.size + 1
    and (every i, stop in stops {
      stop == flow.stop_after(steps[..i]) and flow.detour(steps[..i], stop) is none
    })
    and every i, step in steps {
      step.question == stops[i]
        and current_response(flow, responses, given_for, stops[i]) == step.response
    }
}

pub fn Interview.begin(take flow: Flow) -> Interview {
  claim result.flow == old flow

  size = flow.end()
  Interview(flow, List.filled(size, none), List.filled(size, []))
}

pub fn Interview.new(
  take flow: Flow,
  take responses: List<Size?>,
  take given_for: List<List<Size?>>,
) -> Interview {
  require responses.size == flow.nodes.size and given_for.size == flow.nodes.size
  require every question in 0..responses.size {
    responses[question] is none
      or (responses[question] is some(response) and response < flow.nodes[question].exits.size)
  }

  claim result.flow == flow and result.responses == responses and result.given_for == given_for

  (path, steps) = trace_path(flow, responses, given_for)
  Interview { flow, responses, given_for, path, steps }
}

fn quoted_responses(node: Node, responses: [Size?]) -> List<Size?> {
  claim are_quoted_now(node, responses, result)

  node.quotes.map(quoted => responses[quoted])
}

fn trace_path(
  flow: Flow,
  responses: [Size?],
  given_for: [List<Size?>],
) -> (List<Size>, List<Step>) {
  proved require are_valid(flow, responses) and given_for.size == responses.size
  claim is_path(flow, responses, given_for, result.0, result.1)

  var steps = List<Step>(), at = flow.next_stop(steps)
  var path: List<Size> = [at]
  while at != flow.end() and responses[at] is some(response) {
    invariant starts_the_path(flow, responses, given_for, path, steps) and path[steps.size] == at

    if given_for[at] != quoted_responses(flow.nodes[at], responses) { break }
    if path.size > flow.end() { panic("an open questionnaire has no loop") }
    steps.push(Step { question: at, response })
    at = flow.next_stop(steps)
    path.push(at)
  }

  (path, steps)
}

// The next question to ask, or the end.
pub fn Interview.position(self) -> Size { @path[@path.size - 1] }

// The questions whose responses count, in the order that they're asked.
pub fn Interview.counted(self) -> [Size] {
  claim every question in result {
    question < @flow.nodes.size and @responses[question] is not none
  }

  @path[..@path.size - 1]
}

// It has a response, and a question that it quotes now has another than it was given for.
pub fn Interview.is_outdated(self, question: Size) -> Bool {
  claim result == @has_outdated_answer(question)

  @responses[question] is not none
    and @given_for[question] != quoted_responses(@flow.nodes[question], @responses)
}

// Answers the next question, or corrects an earlier one. Returns false for any other.
pub fn Interview.record(edit self, question: Size, response: Size) -> Bool {
  require question < @flow.nodes.size and response < @flow.nodes[question].exits.size
  claim result == (old @path).has(question)
  claim @flow == old @flow
  claim if not result { self == old self }

  // The response is recorded, and every other is kept, even if it's no longer on the path.
  claim if result {
    @responses == (old @responses).with_item_at(question, response)
  }

  // It's given for the quoted responses as they now stand, and no other's are rewritten.
  claim if result {
    are_quoted_now(@flow.nodes[question], @responses, @given_for[question])
      and @given_for == (old @given_for).with_item_at(question, @given_for[question])
  }

  // The response that was just given always counts. Only an unsafe quote of it could outdate an
  // answer that comes before it.
  claim if result and @flow.every_route_ends() and @flow.quotes_are_safe() {
    passes(@path, question)
  }

  // No answer goes on counting as the answer to a question that now reads differently.
  claim every other, node in @flow.nodes {
    if other != question and passes(old @path, other) and passes(@path, other) {
      every quoted in node.quotes { @responses[quoted] == (old @responses)[quoted] }
    }
  }

  if not @path.has(question) { return false }
  spec before = self
  spec first = @path.find(question) else 0
  @responses[question] = response
  @given_for[question] = quoted_responses(@flow.nodes[question], @responses)
  (path, steps) = trace_path(@flow, @responses, @given_for)
  @path = path
  @steps = steps
  prove if @flow.every_route_ends() and @flow.quotes_are_safe() { passes(@path, question) } by {
    keeps_its_start(before, @responses, @given_for, @path, @steps, question, first)
  }

  true
}

// A path is the same as far as the question that has changed, since nothing before it quotes that.
proof fn keeps_its_start(
  before: Interview,
  responses: [Size?],
  given_for: [List<Size?>],
  path: [Size],
  steps: [Step],
  changed: Size,
  count: Int,
) {
  require before.flow.every_route_ends() and before.flow.quotes_are_safe()
  require is_path(before.flow, responses, given_for, path, steps)
  require 0 <= count < before.path.size and every i in 0..count { before.path[i] != changed }
  require responses.size == before.responses.size and given_for.size == before.given_for.size
  require every other in 0..responses.size {
    if other != changed {
      responses[other] == before.responses[other] and given_for[other] == before.given_for[other]
    }
  }

  claim count < path.size and steps[..count] == before.steps[..count]
  claim path[count] == before.path[count]
  decreases count

  if count > 0 {
    keeps_its_start(before, responses, given_for, path, steps, changed, count - 1)

    // The steps before it would bypass the quote.
    last = before.path[count - 1]
    if before.flow.nodes[last].quotes.has(changed) {
      quotes_come_earlier(before, count - 1, changed)
    }
  }
}

// ## What can't happen to a respondent

pub proof fn path_is_a_route(interview: Interview) {
  claim interview.flow.is_trace(interview.steps, interview.path)
  claim interview.flow.can_take(interview.path, interview.position())
}

// Each start of the path is a route too, so it has asked whatever its last question quotes.
proof fn quotes_come_earlier(interview: Interview, count: Int, quoted: Size) {
  require interview.flow.every_route_ends() and interview.flow.quotes_are_safe()
  require 0 <= count < interview.path.size
  require interview.flow.nodes.get(interview.path[count]) is some(node) and node.quotes.has(quoted)
  claim any i in 0..count { interview.path[i] == quoted }

  (flow, so_far) = (interview.flow, Route { stops: interview.path[..count + 1] })
  flow.allows_fewer(interview.steps, count)
}

// Each answer that counts was given for the responses that its question now quotes.
pub proof fn nothing_outdated_counts(interview: Interview, question: Size) {
  require interview.counted().has(question)
  claim interview.given_for[question].size == interview.flow.nodes[question].quotes.size
  claim every i, quoted in interview.flow.nodes[question].quotes {
    interview.given_for[question][i] == interview.responses[quoted]
  }
}

// Whatever has been corrected, each question that the next one quotes has a response that counts.
pub proof fn quotes_are_collected(interview: Interview, quoted: Size) {
  require interview.flow.is_sound()
  require interview.flow.nodes.get(interview.position()) is some(node) and node.quotes.has(quoted)
  claim interview.counted().has(quoted) and interview.responses[quoted] is not none

  quotes_come_earlier(interview, interview.steps.size, quoted)
}

// No question that has been counted can come up again, so none is both answered and pending.
pub proof fn nothing_is_asked_twice(interview: Interview, question: Size) {
  require interview.flow.every_route_ends() and interview.counted().has(question)
  claim not has_repeat(interview.path)
  claim not interview.flow.may_yet_ask(interview.steps, question)

  (flow, steps) = (interview.flow, interview.steps)
  path_has_no_repeat(interview)
  prove every whole: Given {
    if steps.is_prefix_of(whole.steps) and flow.allows(whole.steps) {
      flow.stop_after(whole.steps) != question
    }
  } by {
    flow.steps_go_beyond(whole.steps)
  }
}

pub proof fn path_has_no_repeat(interview: Interview) {
  require interview.flow.every_route_ends()
  claim not has_repeat(interview.path)

  prove every later in 0..interview.path.size {
    every at in 0..later { interview.path[at] != interview.path[later] }
  } by {
    interview.flow.steps_go_beyond(interview.steps[..later])
  }
}
