// Compares the whole server with a slow model, which works from the design's keys and calls none of
// the server's code.
import json
import keys
import random
import server/scenarios
import ./design { Design, Question }
import ./scenes { add_user, answer, open_survey, start_interview, with_server }
import ./time_use { survey }

with scenarios
with Keys, KeyChecks = scenes.server_keys()

const refusal: Str = ""

// A respondent's latest choice for each question that they were ever asked.
type Latest = Map<Text, Text>

fn find(design: Design, key: Str) -> Question {
  design.questions.first_where(question => question.key == key) else panic("no such question")
}

fn leads_to(question: Question, choice: Str) -> Text {
  if choice == refusal { return question.if_refused else question.next }
  chosen = question.choices.first_where(each => each.key == choice) else panic("no such choice")
  chosen.skip_to else question.next
}

fn responses(question: Question) -> List<Text> {
  question.choices.map(choice => "{choice.key}") + [copy refusal]
}

// The questions that were asked, and the one to ask next, or "end".
fn walk(design: Design, latest: Latest) -> (List<Text>, Text) {
  var asked = List<Text>(), at: Text = design.questions[0].key
  while latest.get(at) is some(choice) {
    asked.push(at)
    at = leads_to(find(design, at), choice)
  }

  (asked, at)
}

fn may_come_to(design: Design, from: Str, key: Str) -> Bool {
  if from == "end" { return false }
  question = find(design, from)
  from == key or responses(question).any(each => may_come_to(design, leads_to(question, each), key))
}

// The name of the one count that this respondent belongs in.
fn outcome(design: Design, latest: Latest, key: Str) -> Text {
  (asked, next) = walk(design, latest)
  if not asked.has(key) {
    return if may_come_to(design, next, key) { "pending" } else { "skipped" }
  }

  if latest[key] == refusal { "refused" } else { "choices.{latest[key]}" }
}

fn expect_counts(counts: scenarios.Reply, design: Design, respondents: [Latest]) {
  expect counts.int_at("finished") == respondents.count(latest => walk(design, latest).1 == "end")
  for at, question in design.questions {
    names =
      question.choices.map(choice => "choices.{choice.key}") + ["refused", "skipped", "pending"]
    for name in names {
      expect counts.int_at("questions.{at}.{name}")
        == respondents.count(latest => outcome(design, latest, question.key) == name)
    }
  }
}

test "paths and counts match the model after every answer and correction" {
  set_time_limit(120s)
  with_server(() => {
    (ana, ivy) = (add_user("ana", :analyst), add_user("ivy", :interviewer))
    id = open_survey(add_user("dee", :designer), survey)
    design = json.decode<Design>(survey)
    var respondents = List.filled(3, Latest()), rng = random.new(1), most_stranded = 0
    for at in 0..respondents.size { _ = start_interview(ivy, id, "R{at}") }

    for _ in 0..200 {
      who = rng.below(respondents.size)
      (asked, next) = walk(design, respondents[who])
      any_question = design.questions[rng.below(design.questions.size)]
      question = if next != "end" and rng.below(2) == 0 { find(design, next) } else { any_question }
      choice = responses(question)[rng.below(question.choices.size + 1)]
      reply = answer(
        ivy,
        who + 1,
        if choice == refusal { question.key } else { "{question.key}={choice}" },
      )
      if question.key != next and not asked.has(question.key) {
        expect reply.status() == 409
        continue
      }

      respondents[who][question.key] = choice
      (now_asked, now_next) = walk(design, respondents[who])
      expect reply.int_at("answers.size") == now_asked.size
      for at, key in now_asked { expect reply.text_at("answers.{at}.question") == key }
      expect reply.json_at("is_finished") == "{now_next == "end"}"
      if now_next != "end" { expect reply.text_at("next.question") == now_next }

      kept = respondents[who].keys().map(key => outcome(design, respondents[who], key))
      expect reply.int_at("waiting.size") == kept.count(name => name == "pending")
      expect reply.int_at("stranded.size") == kept.count(name => name == "skipped")
      most_stranded = max(most_stranded, reply.int_at("stranded.size"))
      expect_counts(ana.get("/questionnaires/{id}/counts"), design, respondents)
    }

    expect most_stranded >= 3
  })
}
