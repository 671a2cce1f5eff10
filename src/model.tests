// Compares the whole server with a slow model, which works from the design's keys and calls none of
// the server's code.
import json { Json }
import keys
import random
import server/scenarios
import ./design { Design, Question }
import ./scenes { add_user, answer, open_survey, start_interview, with_server }
import ./time_use { survey }

with scenarios
with Keys, KeyChecks = scenes.server_keys()

const refusal: Str = ""

// A respondent's latest choice for each question that they were ever asked.
type Latest = Map<Text, Text>

fn find(design: Design, key: Str) -> Question {
  design.questions.first_where(question => question.key == key) else panic("no such question")
}

fn leads_to(question: Question, choice: Str) -> Text {
  if choice == refusal { return question.if_refused else question.next }
  chosen = question.choices.first_where(each => each.key == choice) else panic("no such choice")
  chosen.skip_to else question.next
}

fn responses(question: Question) -> List<Text> {
  question.choices.map(choice => "{choice.key}") + [copy refusal]
}

// The questions that were asked, and the one to ask next, or "end".
fn walk(design: Design, latest: Latest) -> (List<Text>, Text) {
  var asked = List<Text>(), at: Text = design.questions[0].key
  while latest.get(at) is some(choice) {
    asked.push(at)
    at = leads_to(find(design, at), choice)
  }

  (asked, at)
}

fn may_come_to(design: Design, from: Str, key: Str) -> Bool {
  if from == "end" { return false }
  question = find(design, from)
  from == key or responses(question).any(each => may_come_to(design, leads_to(question, each), key))
}

// ## What the replies should say

data Given { question: Text, choice: Text?, refused: Bool }
data Offer { key: Text, label: Text }
data Next { question: Text, text: Text, choices: List<Offer> }

data View is Json {
  is_finished: Bool,
  next: Next?,
  answers: List<Given>,
  waiting: List<Given>,
  stranded: List<Given>,
}

data Row {
  question: Text,
  choices: Map<Text, Int>,
  answered: Int,
  refused: Int,
  skipped: Int,
  pending: Int,
}

data Totals is Json { interviews: Int, finished: Int, questions: List<Row> }

type Outcome = chose(Text) | refused | skipped | pending

fn outcome(design: Design, latest: Latest, key: Str) -> Outcome {
  (asked, next) = walk(design, latest)
  if not asked.has(key) {
    return if may_come_to(design, next, key) { :pending } else { :skipped }
  }

  if latest[key] == refusal { :refused } else { :chose(latest[key]) }
}

fn given(latest: Latest, key: Str) -> Given {
  refused = latest[key] == refusal
  Given { question: key, choice: if refused { none } else { latest[key] }, refused }
}

fn kept_as(design: Design, latest: Latest, wanted: Outcome) -> List<Given> {
  design.questions
    .filter(
      question => latest.has(question.key) and outcome(design, latest, question.key) == wanted
    )
    .map(question => given(latest, question.key))
}

// Only the answers on the path are filled in, so a quote of any other would keep its braces.
fn read_out(design: Design, latest: Latest, question: Question) -> Next {
  var text: Text = question.text
  for key in walk(design, latest).0 {
    chosen = find(design, key).choices.first_where(choice => choice.key == latest[key])
    text = text.replace("\{{key}}", chosen?.label else "(refused)")
  }

  choices = question.choices.map(choice => Offer { key: choice.key, label: choice.label })
  Next { question: question.key, text, choices }
}

fn view_of(design: Design, latest: Latest) -> View {
  (asked, next) = walk(design, latest)
  View {
    is_finished: next == "end",
    next: if next == "end" { none } else { read_out(design, latest, find(design, next)) },
    answers: asked.map(key => given(latest, key)),
    waiting: kept_as(design, latest, :pending),
    stranded: kept_as(design, latest, :skipped),
  }
}

fn totals_of(design: Design, respondents: [Latest]) -> Totals {
  Totals {
    interviews: respondents.size,
    finished: respondents.count(latest => walk(design, latest).1 == "end"),
    questions: design.questions.map(question => {
      outcomes = respondents.map(latest => outcome(design, latest, question.key))
      Row {
        question: question.key,
        choices: Map.of(
          question.choices,
          choice => ("{choice.key}", outcomes.count(each => each == :chose(choice.key))),
        ),
        answered: outcomes.count(each => each is :chose(_)),
        refused: outcomes.count(each => each == :refused),
        skipped: outcomes.count(each => each == :skipped),
        pending: outcomes.count(each => each == :pending),
      }
    }),
  }
}

// ## The comparison

// Makes random answers and corrections in three interviews, and returns each view that it compared.
fn compare_interviews(id: Int, design: Design, steps: Int, edit rng: random.Rng) -> List<View> {
  (ana, ivy) = (add_user("ana", :analyst), add_user("ivy", :interviewer))
  var respondents = List.filled(3, Latest()), ids = List<Int>(), views = List<View>()
  for at in 0..respondents.size {
    started = start_interview(ivy, id, "R{at}")
    expect json.decode<View>(started.body) == view_of(design, Latest())
    ids.push(started.int_at("id"))
  }

  for _ in 0..steps {
    who = rng.below(respondents.size)
    (asked, next) = walk(design, respondents[who])
    any_question = design.questions[rng.below(design.questions.size)]
    question = if next != "end" and rng.below(2) == 0 { find(design, next) } else { any_question }
    choice = responses(question)[rng.below(question.choices.size + 1)]
    reply = answer(
      ivy,
      ids[who],
      if choice == refusal { question.key } else { "{question.key}={choice}" },
    )
    if question.key != next and not asked.has(question.key) {
      expect reply.status() == 409
      continue
    }

    respondents[who][question.key] = choice
    view = view_of(design, respondents[who])
    expect json.decode<View>(reply.body) == view
    expect json.decode<Totals>(ana.get("/questionnaires/{id}/counts").body)
      == totals_of(design, respondents)
    views.push(view)
  }

  for who, latest in respondents {
    expect json.decode<View>(ivy.get("/interviews/{ids[who]}").body) == view_of(design, latest)
  }

  views
}

test "paths and counts match the model after every answer and correction" {
  set_time_limit(120s)
  with_server(() => {
    id = open_survey(add_user("dee", :designer), survey)
    var rng = random.new(1)
    views = compare_interviews(id, json.decode<Design>(survey), 200, edit rng)
    expect views.any(view => view.stranded.size >= 3)
    expect views.any(view => not view.waiting.is_empty())
    expect views.any(view => view.next?.text == "How long did you work at the office?")
  })
}
