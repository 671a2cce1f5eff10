// Questions that can't be refused.
import json
import keys
import tasks
import server/scenarios { Reply, TestClient, kill }
import ./sample_surveys { consent_survey, sections }
import ./scenes {
  add_user, answer, open_survey, outcomes, saved_rows, standing, start_interview, with_interview,
  with_server,
}

with scenarios
with Keys, KeyChecks = scenes.server_keys()

test "required is saved, and shown as it was sent" {
  with_server(() => {
    dee = add_user("dee", :designer)
    shown = dee.get("/questionnaires/{open_survey(dee, consent_survey)}")
    for (at, required) in [(0, "true"), (2, "true"), (4, "false")] {
      expect shown.json_at("design.questions.{at}.required") == required
    }

    for at in [1, 3] {
      expect not shown.json_at("design.questions.{at}").contains("required")
    }
  })
}

fn with_consent(fields: Str) -> Text {
  consent_survey.replace(`"next": "worked", "required": true`, `"next": "worked", ` + fields)
}

test "a required of another type isn't saved, and the reply names the field" {
  with_server(() => {
    dee = add_user("dee", :designer)
    _ = dee.post("/questionnaires", with_consent(`"required": null`))
    for value in [`"yes"`, `"true"`, `1`, `[true]`, `{}`] {
      draft = with_consent(`"required": ` + value)
      for reply in [dee.post("/questionnaires", draft), dee.put("/questionnaires/1", draft)] {
        expect reply.status() == 400 and reply.text_at("field") == "questions[0].required"
      }
    }

    expect dee.get("/questionnaires").int_at("items.size") == 1
    expect not dee.get("/questionnaires/1").json_at("design.questions.0").contains("required")
  })
}

fn expect_turned_away(interviewer: TestClient, question: Str) {
  before = saved_rows()
  refusal = answer(interviewer, 1, question)
  expect refusal.status() == 400 and refusal.text_at("code") == "answer_required"
  expect saved_rows() == before
}

fn asks_optional(reply: Reply, question: Str) -> Bool {
  reply.text_at("next.question") == question and not reply.json_at("next").contains("required")
}

test "a required question says so when it's next, and can't be refused" {
  with_interview(consent_survey, "", (ivy, ana) => {
    started = ivy.get("/interviews/1")
    expect started.text_at("next.question") == "consent"
    expect started.json_at("next.required") == "true"

    expect_turned_away(ivy, "consent")
    expect ivy.get("/interviews/1").int_at("answers.size") == 0
    expect outcomes(ana) == "0001 0001 0001 0001 0001"
    expect asks_optional(answer(ivy, 1, "consent=yes"), "worked")
    expect start_interview(ivy, 1, "R2").json_at("next.required") == "true"
  })
}

const whole_interview: Str = "consent=yes worked=yes place=home hours=long tired=no"

test "a required answer can be corrected to another choice, but not to a refusal" {
  with_interview(consent_survey, whole_interview, (ivy, ana) => {
    counts = ana.get("/questionnaires/1/counts").body
    expect_turned_away(ivy, "place")
    expect standing(ivy.get("/interviews/1"))
      == ["end", "consent worked place hours tired", "", "", ""]
    expect ana.get("/questionnaires/1/counts").body == counts
    expect standing(answer(ivy, 1, "place=office"))
      == ["How long at office?", "consent worked place", "tired", "hours", ""]
  })
}

test "a required question can be passed over, and its refusal gets 400 even off the path" {
  with_interview(consent_survey, "consent=yes worked", (ivy, ana) => {
    expect asks_optional(ivy.get("/interviews/1"), "tired")
    expect_turned_away(ivy, "place")
    off_path = answer(ivy, 1, "place=home")
    expect off_path.status() == 409 and off_path.text_at("code") == "not_on_path"
    expect answer(ivy, 1, "tired").json_at("is_finished") == "true"
    expect outcomes(ana) == "1000 0100 0010 0010 0100"
  })
}

test "a question is still required after a restart, and a correction can strand one" {
  with_interview(consent_survey, "consent=yes worked=yes place=home", (ivy, _) => {
    kill()
    scenarios.start([])
    expect_turned_away(ivy, "consent")
    expect standing(answer(ivy, 1, "consent=no")) == ["end", "consent", "", "", "worked place"]
    expect_turned_away(ivy, "place")
  })
}

test "a required question that's asked again can't be refused either" {
  design = consent_survey.replace(`"next": "tired",`, `"next": "tired", "required": true,`)
  with_interview(design, "{whole_interview} place=office", (ivy, _) => {
    expect ivy.get("/interviews/1").json_at("next.required") == "true"
    expect_turned_away(ivy, "hours")
    expect answer(ivy, 1, "hours=long").json_at("is_finished") == "true"
  })
}

test "another interviewer's refusal gets 404, and one that's turned away uses up no key" {
  with_interview(consent_survey, "", (ivy, _) => {
    expect answer(add_user("ian", :interviewer), 1, "consent").status() == 404
    retrying = ivy.with_header("idempotency-key", "consent")
    expect_turned_away(retrying, "consent")
    expect answer(retrying, 1, "consent=yes").status() == 200
  })
}

test "a refusal that races an answer is turned away, whichever comes first" {
  with_interview(consent_survey, "", (ivy, ana) => {
    statuses = simulate(
      only: [],
      () => tasks.all(
        () => answer(ivy, 1, "consent").status(),
        () => answer(ivy, 1, "consent=no").status(),
      ),
    )
    expect statuses == (400, 200)
    expect outcomes(ana) == "1000 0010 0010 0010 0010"
  })
}

// `why` follows a no to `worked`, or else only a refusal of `place`, which has a skip rule for
// that.
const skips_if_refused: Str = `
  {"title": "By a rule", "questions": [
  {"key": "worked", "text": "Did you work?", "seconds": 10, "next": "place",
   "choices": [{"key": "yes", "label": "yes"}, {"key": "no", "label": "no", "skip_to": "why"}]},
  {"key": "place", "text": "Where?", "seconds": 10, "next": "end", "if_refused": "why",
   "required": true, "choices": [{"key": "home", "label": "home"}]},
  {"key": "why", "text": "Why not?", "seconds": 10, "next": "end",
   "choices": [{"key": "ill", "label": "ill"}]}]}
  `

// The same, by a condition.
const asks_if_refused: Str = `
  {"title": "By a condition", "questions": [
  {"key": "worked", "text": "Did you work?", "seconds": 10, "next": "place",
   "choices": [{"key": "yes", "label": "yes"}, {"key": "no", "label": "no", "skip_to": "why"}]},
  {"key": "place", "text": "Where?", "seconds": 10, "next": "why",
   "required": true, "choices": [{"key": "home", "label": "home"}]},
  {"key": "why", "text": "Why not?", "seconds": 10, "next": "end",
   "ask_if": {"any": [
     {"question": "worked", "choices": ["no"]}, {"question": "place", "refused": true}]},
   "choices": [{"key": "ill", "label": "ill"}]}]}
  `

test "what only a required question's refusal could lead to is skipped, and its answer stranded" {
  design = each(skips_if_refused, asks_if_refused)
  with_interview(design, "worked=no why=ill", (ivy, ana) => {
    expect standing(answer(ivy, 1, "worked=yes")) == ["Where?", "worked", "", "", "why"]
    expect outcomes(ana) == "1000 0001 0010"
  })
}

test "a required question's if_refused doesn't lift the limit on conditions by making a loop" {
  with_server(() => {
    dee = add_user("dee", :designer)
    var draft = sections(1, 11)
    draft.questions[65].if_refused = "q0"
    expect dee.post("/questionnaires", json.encode(draft)).status() == 201
    draft.questions[65].required = true
    expect dee.post("/questionnaires", json.encode(draft)).text_at("code") == "too_many_conditions"
  })
}
