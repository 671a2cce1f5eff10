// A slow model of the whole server, which works from the design's keys and calls none of the
// server's code. comparison.tests compares the two.
import json { Json }
import ./design { Condition, Design, Question }

pub const refusal: Str = ""

// A choice, and all of the respondent's choices at the time that it was given.
pub data Kept { choice: Text, at_the_time: Map<Text, Text> }

// A respondent's latest answer to each question that they were ever asked.
pub type Latest = Map<Text, Kept>

pub fn find(design: Design, key: Str) -> Question {
  design.questions.first_where(question => question.key == key) else panic("no such question")
}

fn leads_to(question: Question, choice: Str) -> Text {
  if choice == refusal { return question.if_refused else question.next }
  chosen = question.choices.first_where(each => each.key == choice) else panic("no such choice")
  chosen.skip_to else question.next
}

// What an interviewer might send.
pub fn attempts(question: Question) -> List<Text> {
  question.choices.map(choice => "{choice.key}") + [copy refusal]
}

fn responses(question: Question) -> List<Text> {
  attempts(question).filter(choice => choice != refusal or question.required != true)
}

fn is_outdated(design: Design, latest: Latest, key: Str) -> Bool {
  latest[key].at_the_time.any(
    (other, choice) => find(design, key).text.contains("\{{other}}")
      and latest[other].choice != choice
  )
}

// The choice for each question that's been asked so far, in order.
pub type Counted = Map<Text, Text>

fn holds(condition: Condition, counted: Counted) -> Bool {
  choice = counted.get(condition.question) else return false
  if choice == refusal { return condition.refused == true }
  condition.choices is some(listed) and listed.any(each => each == choice)
}

fn otherwise(question: Question) -> Text { question.ask_if?.otherwise else question.next }

fn pass_over(design: Design, counted: Counted, key: Str) -> Text {
  if key == "end" { return key }
  question = find(design, key)
  is_passed_over = (question.ask_if?.all is some(needed)
      and not needed.all(each => holds(each, counted)))
    or (question.ask_if?.any is some(enough) and not enough.any(each => holds(each, counted)))
  if is_passed_over { pass_over(design, counted, otherwise(question)) } else { key }
}

// The answers that count after one more, and the question to ask next, or "end".
fn respond(design: Design, take counted: Counted, key: Str, choice: Str) -> (Counted, Text) {
  counted[key] = choice
  next = pass_over(design, counted, leads_to(find(design, key), choice))
  (counted, next)
}

pub fn walk(design: Design, latest: Latest) -> (Counted, Text) {
  var so_far = (Counted(), "{design.questions[0].key}")
  while latest.get(so_far.1) is some(kept) and not is_outdated(design, latest, so_far.1) {
    so_far = respond(design, so_far.0, so_far.1, kept.choice)
  }

  so_far
}

// Every route that responses give from this question to "end". Earlier choices come first.
fn ways_on(design: Design, counted: Counted, key: Text) -> List<List<Text>> {
  if key == "end" { return [[key]] }
  question = find(design, key)
  is_named = design.questions.any(
    other => (other.ask_if?.all else other.ask_if?.any) is some(conditions)
      and conditions.any(each => each.question == key)
  )

  // If no condition names the question, responses with the same exit give the same routes.
  var routes = List<List<Text>>(), exits = Set<Text>()
  for choice in responses(question) {
    if not exits.add(leads_to(question, choice)) and not is_named { continue }
    (then, next) = respond(design, counted, key, choice)
    for rest in ways_on(design, then, next) { routes.push_unique([key] + rest) }
  }

  routes
}

// Every chain of links that begins with `asked`, as far as "end" or a repeat.
fn chains_from(design: Design, asked: List<Text>) -> List<List<Text>> {
  last = asked[asked.size - 1]
  if last == "end" or asked[..asked.size - 1].has(last) { return [asked] }
  question = find(design, last)
  var exits = List<Text>()
  for response in responses(question) { exits.push_unique(leads_to(question, response)) }
  if question.ask_if is not none { exits.push_unique(otherwise(question)) }
  exits.flat_map(exit => chains_from(design, asked + [exit]))
}

// The routes that the check goes by.
pub fn all_routes(design: Design) -> List<List<Text>> {
  first = "{design.questions[0].key}"
  chains = chains_from(design, [first])
  if chains.any(chain => chain.last() != "end") {
    chains
  } else {
    ways_on(design, Counted(), first)
  }
}

// Each way to come to a question for the first time, including that question.
pub fn routes_to(design: Design, key: Str) -> List<List<Text>> {
  all_routes(design).filter_map(route => copy route[..=try route.find_where(each => each == key)])
}

pub fn bypasses(design: Design, key: Str, quoted: Str) -> List<List<Text>> {
  routes_to(design, key).filter(route => not route[..route.size - 1].any(each => each == quoted))
}

pub data Misplaced { question: Text, names: Text }

pub fn misplaced_in(design: Design) -> List<Misplaced> {
  var found = List<Misplaced>()
  for question in design.questions {
    conditions = (question.ask_if?.all else question.ask_if?.any) else continue
    for condition in conditions {
      chains = chains_from(design, ["{condition.question}"])
      if not chains.any(chain => chain.any(key => key == question.key)) {
        found.push_unique(Misplaced { question: question.key, names: condition.question })
      }
    }
  }

  found
}

// ## What the replies should say

pub data Given { question: Text, choice: Text?, refused: Bool }
pub data Offer { key: Text, label: Text }
pub data Next { question: Text, text: Text, choices: List<Offer>, required: Bool? }

pub data View is Json {
  is_finished: Bool,
  next: Next?,
  answers: List<Given>,
  waiting: List<Given>,
  outdated: List<Given>,
  stranded: List<Given>,
}

pub data Row {
  question: Text,
  choices: Map<Text, Int>,
  answered: Int,
  refused: Int,
  skipped: Int,
  pending: Int,
}

pub data Totals is Json { interviews: Int, finished: Int, questions: List<Row> }

pub data Timed { seconds: Int, questions: List<Text> }
pub data Unsafe { question: Text, quotes: Text, bypass: List<Text> }

pub data Check is Json {
  can_open: Bool,
  unreachable: List<Text>,
  endless_route: List<Text>?,
  unsafe_quotes: List<Unsafe>,
  misplaced_conditions: List<Misplaced>,
  shortest: Timed?,
  longest: Timed?,
  is_overlong: Bool?,
}

type Outcome = chose(Text) | refused | skipped | pending

fn outcome(design: Design, latest: Latest, key: Str) -> Outcome {
  (asked, next) = walk(design, latest)
  if not asked.has(key) {
    return if ways_on(design, asked, next).any(route => route.any(each => each == key)) {
      :pending
    } else {
      :skipped
    }
  }

  if latest[key].choice == refusal { :refused } else { :chose(latest[key].choice) }
}

fn given(latest: Latest, key: Str) -> Given {
  refused = latest[key].choice == refusal
  Given { question: key, choice: if refused { none } else { latest[key].choice }, refused }
}

fn kept_as(design: Design, latest: Latest, wanted: Outcome) -> List<Given> {
  design.questions
    .filter(
      question => latest.has(question.key) and outcome(design, latest, question.key) == wanted
    )
    .map(question => given(latest, question.key))
}

// Only the answers on the path are filled in, so a quote of any other would keep its braces.
fn read_out(design: Design, latest: Latest, question: Question) -> Next {
  var text: Text = question.text
  for key, _ in walk(design, latest).0 {
    quoted = find(design, key)
    chosen = quoted.choices.first_where(choice => choice.key == latest[key].choice)
    text = text.replace("\{{key}}", chosen?.label else quoted.refused_label else "(refused)")
  }

  choices = question.choices.map(choice => Offer { key: choice.key, label: choice.label })
  required: Bool? = if question.required == true { true } else { none }
  Next { question: question.key, text, choices, required }
}

pub fn view_of(design: Design, latest: Latest) -> View {
  (asked, next) = walk(design, latest)
  ahead = kept_as(design, latest, :pending)
  View {
    is_finished: next == "end",
    next: if next == "end" { none } else { read_out(design, latest, find(design, next)) },
    answers: asked.map((key, _) => given(latest, key)),
    waiting: ahead.filter(each => not is_outdated(design, latest, each.question)),
    outdated: ahead.filter(each => is_outdated(design, latest, each.question)),
    stranded: kept_as(design, latest, :skipped),
  }
}

pub fn totals_of(design: Design, respondents: [Latest]) -> Totals {
  Totals {
    interviews: respondents.size,
    finished: respondents.count(latest => walk(design, latest).1 == "end"),
    questions: design.questions.map(question => {
      outcomes = respondents.map(latest => outcome(design, latest, question.key))
      Row {
        question: question.key,
        choices: Map.of(
          question.choices,
          choice => ("{choice.key}", outcomes.count(each => each == :chose(choice.key))),
        ),
        answered: outcomes.count(each => each is :chose(_)),
        refused: outcomes.count(each => each == :refused),
        skipped: outcomes.count(each => each == :skipped),
        pending: outcomes.count(each => each == :pending),
      }
    }),
  }
}
