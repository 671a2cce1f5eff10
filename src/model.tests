// Compares the whole server with a slow model, which works from the design's keys and calls none of
// the server's code.
import json { Json }
import keys
import random
import sim
import server/scenarios
import ./design { AskIf, Choice, Condition, Design, Question }
import ./sample_surveys { conditional_survey, consent_survey, quoting_survey, survey }
import ./scenes { add_user, answer, open_survey, start_interview, with_server }

with scenarios
with Keys, KeyChecks = scenes.server_keys()

const refusal: Str = ""

// A choice, and all of the respondent's choices at the time that it was given.
data Kept { choice: Text, at_the_time: Map<Text, Text> }

// A respondent's latest answer to each question that they were ever asked.
type Latest = Map<Text, Kept>

fn find(design: Design, key: Str) -> Question {
  design.questions.first_where(question => question.key == key) else panic("no such question")
}

fn leads_to(question: Question, choice: Str) -> Text {
  if choice == refusal { return question.if_refused else question.next }
  chosen = question.choices.first_where(each => each.key == choice) else panic("no such choice")
  chosen.skip_to else question.next
}

// What an interviewer might send.
fn attempts(question: Question) -> List<Text> {
  question.choices.map(choice => "{choice.key}") + [copy refusal]
}

fn responses(question: Question) -> List<Text> {
  attempts(question).filter(choice => choice != refusal or question.required != true)
}

fn is_outdated(design: Design, latest: Latest, key: Str) -> Bool {
  latest[key].at_the_time.any(
    (other, choice) => find(design, key).text.contains("\{{other}}")
      and latest[other].choice != choice
  )
}

// The choice for each question that's been asked so far, in order.
type Counted = Map<Text, Text>

fn holds(condition: Condition, counted: Counted) -> Bool {
  choice = counted.get(condition.question) else return false
  if choice == refusal { return condition.refused == true }
  condition.choices is some(listed) and listed.any(each => each == choice)
}

fn otherwise(question: Question) -> Text { question.ask_if?.otherwise else question.next }

fn pass_over(design: Design, counted: Counted, key: Str) -> Text {
  if key == "end" { return key }
  question = find(design, key)
  is_passed_over = (question.ask_if?.all is some(needed)
      and not needed.all(each => holds(each, counted)))
    or (question.ask_if?.any is some(enough) and not enough.any(each => holds(each, counted)))
  if is_passed_over { pass_over(design, counted, otherwise(question)) } else { key }
}

// The answers that count after one more, and the question to ask next, or "end".
fn respond(design: Design, take counted: Counted, key: Str, choice: Str) -> (Counted, Text) {
  counted[key] = choice
  next = pass_over(design, counted, leads_to(find(design, key), choice))
  (counted, next)
}

fn walk(design: Design, latest: Latest) -> (Counted, Text) {
  var so_far = (Counted(), "{design.questions[0].key}")
  while latest.get(so_far.1) is some(kept) and not is_outdated(design, latest, so_far.1) {
    so_far = respond(design, so_far.0, so_far.1, kept.choice)
  }

  so_far
}

// Every route that responses give from this question to "end". Earlier choices come first.
fn ways_on(design: Design, counted: Counted, key: Text) -> List<List<Text>> {
  if key == "end" { return [[key]] }
  question = find(design, key)
  is_named = design.questions.any(
    other => (other.ask_if?.all else other.ask_if?.any) is some(conditions)
      and conditions.any(each => each.question == key)
  )

  // If no condition names the question, responses with the same exit give the same routes.
  var routes = List<List<Text>>(), exits = Set<Text>()
  for choice in responses(question) {
    if not exits.add(leads_to(question, choice)) and not is_named { continue }
    (then, next) = respond(design, counted, key, choice)
    for rest in ways_on(design, then, next) { routes.push_unique([key] + rest) }
  }

  routes
}

// Every chain of links that begins with `asked`, as far as "end" or a repeat.
fn chains_from(design: Design, asked: List<Text>) -> List<List<Text>> {
  last = asked[asked.size - 1]
  if last == "end" or asked[..asked.size - 1].has(last) { return [asked] }
  question = find(design, last)
  var exits = List<Text>()
  for response in responses(question) { exits.push_unique(leads_to(question, response)) }
  if question.ask_if is not none { exits.push_unique(otherwise(question)) }
  exits.flat_map(exit => chains_from(design, asked + [exit]))
}

// The routes that the check goes by.
fn all_routes(design: Design) -> List<List<Text>> {
  first = "{design.questions[0].key}"
  chains = chains_from(design, [first])
  if chains.any(chain => chain.last() != "end") {
    chains
  } else {
    ways_on(design, Counted(), first)
  }
}

// Each way to come to a question for the first time, including that question.
fn routes_to(design: Design, key: Str) -> List<List<Text>> {
  all_routes(design).filter_map(route => copy route[..=try route.find_where(each => each == key)])
}

fn bypasses(design: Design, key: Str, quoted: Str) -> List<List<Text>> {
  routes_to(design, key).filter(route => not route[..route.size - 1].any(each => each == quoted))
}

data Misplaced { question: Text, names: Text }

fn misplaced_in(design: Design) -> List<Misplaced> {
  var found = List<Misplaced>()
  for question in design.questions {
    conditions = (question.ask_if?.all else question.ask_if?.any) else continue
    for condition in conditions {
      chains = chains_from(design, ["{condition.question}"])
      if not chains.any(chain => chain.any(key => key == question.key)) {
        found.push_unique(Misplaced { question: question.key, names: condition.question })
      }
    }
  }

  found
}

// ## Random designs

// One key begins another, and their order isn't the alphabet's.
const question_keys: [Str] = ["q", "q1", "q10", "end_", "b", "9", "_", "a"]

// With `may_loop`, a rule can lead anywhere. Otherwise it leads to a later key or the end.
fn draw_rules(edit rng: random.Rng, may_loop: Bool) -> List<Question> {
  size = rng.between(1, question_keys.size)
  stops = question_keys[..size].map(key => "{key}") + ["end"]
  var questions = List.filled_by(size, at => {
    ahead = if may_loop and rng.below(3) == 0 { stops[..] } else { stops[at + 1..] }
    Question {
      key: stops[at],
      text: "Où?",
      seconds: rng.between(1, 3),
      choices: List.filled_by(rng.between(1, 3), number => Choice {
        key: "c{number}",
        label: "choice {number} of {stops[at]}",
        skip_to: if rng.below(2) == 0 { draw_stop(edit rng, ahead) } else { none },
      }),
      next: draw_stop(edit rng, ahead),
      if_refused: if rng.below(3) == 0 { draw_stop(edit rng, ahead) } else { none },
      refused_label: if rng.below(2) == 0 { "no answer to {stops[at]}" } else { none },
      required: if rng.below(2) == 0 { rng.below(3) > 0 } else { none },
    }
  })

  rng.shuffle(edit questions[1..])
  questions
}

// It prefers the nearer stops, which makes for longer routes.
fn draw_stop(edit rng: random.Rng, stops: [Text]) -> Text {
  stops[min(rng.below(stops.size), rng.below(stops.size))]
}

fn add_quote(edit question: Question, key: Str) { question.text = "\{{key}}, {question.text}" }

// It mostly names earlier keys, and its `otherwise` is a later one unless `may_loop`.
fn draw_ask_if(edit rng: random.Rng, questions: [Question], at: Size, may_loop: Bool) -> AskIf {
  rank = question_keys.find(questions[at].key) else panic("it has one of those keys")
  others = questions.filter(other => other.key != questions[at].key)
  earlier = others.filter(other => question_keys[..rank].has(other.key))
  conditions = List.filled_by(rng.between(1, 2), _ => {
    among = if rng.below(6) == 0 { others[..] } else { earlier[..] }
    named = among[rng.below(among.size)]
    choices = named.choices.filter(_ => rng.below(2) == 0).map(choice => choice.key)
    Condition { question: named.key, choices, refused: choices.is_empty() or rng.below(3) == 0 }
  })

  stops =
    others.filter(other => may_loop or not earlier.has(other)).map(other => "{other.key}") + ["end"]
  rule = AskIf { otherwise: if rng.below(2) == 0 { draw_stop(edit rng, stops) } else { none } }
  if rng.below(2) == 0 {
    AskIf { ..rule, all: conditions }
  } else {
    AskIf { ..rule, any: conditions }
  }
}

// Five questions can't have over ten conditions between them.
fn draw_holders(edit rng: random.Rng, size: Size) -> List<Size> {
  if size == 1 or rng.below(3) == 0 { return [] }
  List.filled_by(5, _ => rng.between(1, size - 1))
}

fn draw_any_design(edit rng: random.Rng) -> Design {
  may_loop = rng.below(2) == 0
  var questions = draw_rules(edit rng, may_loop)
  for at in draw_holders(edit rng, questions.size) {
    questions[at].ask_if = draw_ask_if(edit rng, questions, at, may_loop)
  }

  for _ in 0..rng.below(4) {
    quoted = copy questions[rng.below(questions.size)].key
    add_quote(edit questions[rng.below(questions.size)], quoted)
  }

  Design {
    title: "Any",
    max_seconds: if rng.below(4) > 0 { rng.between(1, 9) } else { none },
    questions,
  }
}

fn draw_sound_design(edit rng: random.Rng) -> Design {
  drawn = Design { title: "Sound", questions: draw_rules(edit rng, may_loop: false) }
  reached = Set.of(all_routes(drawn).flat_map(route => route))
  var questions = drawn.questions.filter(question => reached.has(question.key))
  for edit question in questions {
    if not reached.has(question.next) { question.next = "end" }  // No response was using it.
    if question.if_refused is some(key) and not reached.has(key) { question.if_refused = "end" }
  }

  for at in draw_holders(edit rng, questions.size) {
    var tried = copy questions
    tried[at].ask_if = draw_ask_if(edit rng, questions, at, may_loop: false)
    routes = all_routes(Design { ..drawn, questions: tried })
    if Set.of(routes.flat_map(route => route)) == reached { questions = tried }
  }

  unquoted = Design { ..drawn, questions }
  for edit question in questions {
    for _ in 0..3 {
      quoted = drawn.questions[rng.below(drawn.questions.size)].key
      if bypasses(unquoted, question.key, quoted).is_empty() { add_quote(edit question, quoted) }
    }
  }

  Design { title: drawn.title, questions }
}

// ## What the replies should say

data Given { question: Text, choice: Text?, refused: Bool }
data Offer { key: Text, label: Text }
data Next { question: Text, text: Text, choices: List<Offer>, required: Bool? }

data View is Json {
  is_finished: Bool,
  next: Next?,
  answers: List<Given>,
  waiting: List<Given>,
  outdated: List<Given>,
  stranded: List<Given>,
}

data Row {
  question: Text,
  choices: Map<Text, Int>,
  answered: Int,
  refused: Int,
  skipped: Int,
  pending: Int,
}

data Totals is Json { interviews: Int, finished: Int, questions: List<Row> }

data Timed { seconds: Int, questions: List<Text> }
data Unsafe { question: Text, quotes: Text, bypass: List<Text> }

data Check is Json {
  can_open: Bool,
  unreachable: List<Text>,
  endless_route: List<Text>?,
  unsafe_quotes: List<Unsafe>,
  misplaced_conditions: List<Misplaced>,
  shortest: Timed?,
  longest: Timed?,
  is_overlong: Bool?,
}

type Outcome = chose(Text) | refused | skipped | pending

fn outcome(design: Design, latest: Latest, key: Str) -> Outcome {
  (asked, next) = walk(design, latest)
  if not asked.has(key) {
    return if ways_on(design, asked, next).any(route => route.any(each => each == key)) {
      :pending
    } else {
      :skipped
    }
  }

  if latest[key].choice == refusal { :refused } else { :chose(latest[key].choice) }
}

fn given(latest: Latest, key: Str) -> Given {
  refused = latest[key].choice == refusal
  Given { question: key, choice: if refused { none } else { latest[key].choice }, refused }
}

fn kept_as(design: Design, latest: Latest, wanted: Outcome) -> List<Given> {
  design.questions
    .filter(
      question => latest.has(question.key) and outcome(design, latest, question.key) == wanted
    )
    .map(question => given(latest, question.key))
}

// Only the answers on the path are filled in, so a quote of any other would keep its braces.
fn read_out(design: Design, latest: Latest, question: Question) -> Next {
  var text: Text = question.text
  for key, _ in walk(design, latest).0 {
    quoted = find(design, key)
    chosen = quoted.choices.first_where(choice => choice.key == latest[key].choice)
    text = text.replace("\{{key}}", chosen?.label else quoted.refused_label else "(refused)")
  }

  choices = question.choices.map(choice => Offer { key: choice.key, label: choice.label })
  required: Bool? = if question.required == true { true } else { none }
  Next { question: question.key, text, choices, required }
}

fn view_of(design: Design, latest: Latest) -> View {
  (asked, next) = walk(design, latest)
  ahead = kept_as(design, latest, :pending)
  View {
    is_finished: next == "end",
    next: if next == "end" { none } else { read_out(design, latest, find(design, next)) },
    answers: asked.map((key, _) => given(latest, key)),
    waiting: ahead.filter(each => not is_outdated(design, latest, each.question)),
    outdated: ahead.filter(each => is_outdated(design, latest, each.question)),
    stranded: kept_as(design, latest, :skipped),
  }
}

fn totals_of(design: Design, respondents: [Latest]) -> Totals {
  Totals {
    interviews: respondents.size,
    finished: respondents.count(latest => walk(design, latest).1 == "end"),
    questions: design.questions.map(question => {
      outcomes = respondents.map(latest => outcome(design, latest, question.key))
      Row {
        question: question.key,
        choices: Map.of(
          question.choices,
          choice => ("{choice.key}", outcomes.count(each => each == :chose(choice.key))),
        ),
        answered: outcomes.count(each => each is :chose(_)),
        refused: outcomes.count(each => each == :refused),
        skipped: outcomes.count(each => each == :skipped),
        pending: outcomes.count(each => each == :pending),
      }
    }),
  }
}

// ## The comparison

// Any loop or bypass will do, as long as it's a real one. Returns whether the design can open.
fn compare_check(check: Check, design: Design) -> Bool {
  names = design.questions.map(question => "{question.key}")
  expect check.unreachable == names.filter(key => routes_to(design, key).is_empty())
  expect check.misplaced_conditions == misplaced_in(design)

  unsafe = names.flat_map(
    key => names
      .filter(
        quoted => find(design, key).text.contains("\{{quoted}}")
          and not bypasses(design, key, quoted).is_empty()
      )
      .map(quoted => (key, quoted))
  )
  expect check.unsafe_quotes.map(quote => (quote.question, quote.quotes)).sorted()
    == unsafe.sorted()
  for quote in check.unsafe_quotes {
    expect bypasses(design, quote.question, quote.quotes).has(quote.bypass)
  }

  loops = all_routes(design).filter(route => route.last() != "end")
  if loops.is_empty() {
    times = all_routes(design).map(route => {
      questions = copy route[..route.size - 1]
      Timed { seconds: questions.sum(key => find(design, key).seconds), questions }
    })

    expect check.endless_route is none
    expect check.shortest == times.sorted_by(route => route.seconds)[0]
    expect check.longest == times.sorted_by(route => -route.seconds)[0]
    expect check.is_overlong
      == (design.max_seconds is some(limit) and times.any(route => route.seconds > limit))
  } else {
    expect check.endless_route is some(route) and loops.has(route)
    expect (check.shortest, check.longest, check.is_overlong) is (none, none, none)
  }

  expect check.can_open == (check.unreachable.is_empty() and unsafe.is_empty() and loops.is_empty())
  check.can_open
}

// Saves a design, checks it and tries to open it. Returns its id if it opened.
fn compare_opening(designer: scenarios.TestClient, design: Design) -> Int? {
  id = designer.post("/questionnaires", json.encode(design)).int_at("id")
  can_open =
    compare_check(json.decode<Check>(designer.get("/questionnaires/{id}/check").body), design)
  expect designer.post("/questionnaires/{id}/open", "").status() == if can_open { 200 } else { 409 }
  if can_open { id } else { none }
}

// Makes random answers and corrections in three interviews, and returns each view that it compared.
fn compare_interviews(id: Int, design: Design, steps: Int, edit rng: random.Rng) -> List<View> {
  (ana, ivy) = (add_user("ana", :analyst), add_user("ivy", :interviewer))
  var respondents = List.filled(3, Latest()), ids = List<Int>(), views = List<View>()
  for at in 0..respondents.size {
    started = start_interview(ivy, id, "R{at}")
    expect json.decode<View>(started.body) == view_of(design, Latest())
    ids.push(started.int_at("id"))
  }

  for _ in 0..steps {
    who = rng.below(respondents.size)
    (asked, next) = walk(design, respondents[who])
    any_question = design.questions[rng.below(design.questions.size)]
    question = if next != "end" and rng.below(2) == 0 { find(design, next) } else { any_question }
    choice = attempts(question)[rng.below(question.choices.size + 1)]
    reply = answer(
      ivy,
      ids[who],
      if choice == refusal { question.key } else { "{question.key}={choice}" },
    )
    if choice == refusal and question.required == true {
      expect reply.status() == 400 and reply.text_at("code") == "answer_required"
      expect json.decode<View>(ivy.get("/interviews/{ids[who]}").body)
        == view_of(design, respondents[who])
      continue
    }

    if question.key != next and not asked.has(question.key) {
      expect reply.status() == 409
      continue
    }

    at_the_time = Map.of_pairs(respondents[who].map((key, kept) => (key, kept.choice)))
    respondents[who][question.key] = Kept { choice, at_the_time }
    view = view_of(design, respondents[who])
    expect json.decode<View>(reply.body) == view
    expect json.decode<Totals>(ana.get("/questionnaires/{id}/counts").body)
      == totals_of(design, respondents)
    views.push(view)
  }

  for who, latest in respondents {
    expect json.decode<View>(ivy.get("/interviews/{ids[who]}").body) == view_of(design, latest)
  }

  views
}

test "paths and counts match the model after every answer and correction" {
  set_time_limit(120s)
  with_server(() => {
    id = open_survey(add_user("dee", :designer), survey)
    var rng = random.new(1)
    views = compare_interviews(id, json.decode<Design>(survey), 200, edit rng)
    expect views.any(view => view.stranded.size >= 3)
    expect views.any(view => not view.waiting.is_empty())
    expect views.any(view => view.next?.text == "How long did you work at the office?")
  })
}

test "outdated answers match the model, where one quote depends on another" {
  set_time_limit(120s)
  with_server(() => {
    id = open_survey(add_user("dee", :designer), quoting_survey)
    var rng = random.new(1)
    views = compare_interviews(id, json.decode<Design>(quoting_survey), 200, edit rng)
    expect views.any(view => view.outdated.size == 2 and view.waiting.size == 1)
    expect views.any(view => view.outdated.any(each => each.refused))
    expect views.any(view => view.stranded.size == 4)
  })
}

test "questions that are passed over match the model, after every answer and correction" {
  set_time_limit(120s)
  with_server(() => {
    design = json.decode<Design>(conditional_survey)
    id = compare_opening(add_user("dee", :designer), design) else panic("it opens")
    var rng = random.new(1)
    views = compare_interviews(id, design, 400, edit rng)
    expect views.any(view => view.stranded.size >= 4)
    expect views.any(view => view.outdated.size > 0 and view.waiting.size > 0)
  })
}

test "required questions match the model, after every answer, refusal and correction" {
  set_time_limit(120s)
  with_server(() => {
    design = json.decode<Design>(consent_survey)
    id = compare_opening(add_user("dee", :designer), design) else panic("it opens")
    var rng = random.new(1)
    views = compare_interviews(id, design, 200, edit rng)
    expect views.any(view => view.next?.required == true)
    expect views.any(view => view.stranded.any(each => each.question == "place"))
  })
}

test "a random design's check, opening, paths and counts match the model" (seed: sim.Seed) {
  set_time_limit(120s)
  with_server(() => {
    dee = add_user("dee", :designer)
    var rng = random.new(seed)
    for _ in 0..4 { _ = compare_opening(dee, draw_any_design(edit rng)) }

    design = draw_sound_design(edit rng)
    id = compare_opening(dee, design) else panic("a sound design opens")
    _ = compare_interviews(id, design, 30, edit rng)
  })
}

test "the random designs have loops and unreachable questions, and sound ones have every kind of rule" {
  var rng = random.new(0)
  flawed = List.filled_by(100, _ => draw_any_design(edit rng))
  expect flawed.count(design => all_routes(design).any(route => route.last() != "end")) >= 10
  expect flawed.count(
    design => design.questions.any(question => routes_to(design, question.key).is_empty())
  ) >= 10

  sound = List.filled_by(100, _ => draw_sound_design(edit rng))
  expect sound.count(design => all_routes(design).size >= 4) >= 25
  expect sound.count(design => design.questions.count(each => each.ask_if is not none) >= 2) >= 25
  expect sound.count(design => design.questions.any(question => question.text.count("\{") >= 2))
    >= 25
}

fn has_fewer_routes_than_if_optional(design: Design) -> Bool {
  optional = design.questions.map(question => Question { ..question, required: none })
  all_routes(design).size < all_routes(Design { ..design, questions: optional }).size
}

test "in many random designs, a required question takes away a route" {
  var rng = random.new(0)
  flawed = List.filled_by(100, _ => draw_any_design(edit rng))
  sound = List.filled_by(100, _ => draw_sound_design(edit rng))
  expect flawed.count(has_fewer_routes_than_if_optional) >= 10
  expect sound.count(has_fewer_routes_than_if_optional) >= 10
}

test "many random designs have misplaced conditions, with a loop or without" {
  var rng = random.new(0)
  flawed = List
    .filled_by(100, _ => draw_any_design(edit rng))
    .filter(design => not misplaced_in(design).is_empty())
  looping = flawed.count(design => all_routes(design).any(route => route.last() != "end"))
  expect looping >= 5 and flawed.size - looping >= 5
  expect flawed.count(design => misplaced_in(design).size >= 2) >= 10
}
