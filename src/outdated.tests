// What happens to an answer when one that its question quotes is corrected.
import keys
import tasks
import server/scenarios { Reply, TestClient, kill }
import server/test_db
import ./sample_surveys { quoting_survey }
import ./scenes { answer, answer_all, outcomes, standing, with_interview }

with scenarios
with Keys, KeyChecks = scenes.server_keys()

const whole_interview: Str = "worked=yes place=home hours=short usual=yes liked"

test "the hours at home aren't counted as hours at the office" {
  with_interview(quoting_survey, whole_interview, (ivy, ana) => {
    corrected = answer(ivy, 1, "place=office")
    expect ana.get("/questionnaires/1/counts").int_at("questions.2.choices.short") == 0
    expect corrected.text_at("next.text") == "How long at the office?"
  })
}

test "an answer is saved with the responses that its question quotes" {
  with_interview(quoting_survey, whole_interview, (ivy, _) => {
    answer_all(ivy, 1, "hours usual=no")
    expect test_db.rows("select question, given_for from answer order by question") == [
      ["hours", `{"place": "home"}`],
      ["liked", `{"place": "home"}`],
      ["place", `{}`],
      ["usual", `{"hours": null}`],
      ["worked", `{}`],
    ]
  })
}

test "a correction outdates each answer and refusal that quotes it, and no other" {
  with_interview(quoting_survey, whole_interview, (ivy, ana) => {
    corrected = answer(ivy, 1, "place=office")
    expect standing(corrected)
      == ["How long at the office?", "worked place", "usual", "hours liked", ""]
    expect corrected.json_at("outdated")
      == `[{"question":"hours","choice":"short","refused":false},{"question":"liked","refused":true}]`
    expect ana.get("/questionnaires/1/counts").int_at("finished") == 0
    expect outcomes(ana) == "1000 1000 0001 0001 0001"

    early = answer(ivy, 1, "liked=yes")
    expect early.status() == 409 and early.text_at("code") == "not_on_path"
    expect ivy.get("/interviews/1").body == corrected.body
  })
}

test "the same choice counts when it's given again, and then belongs to the new wording" {
  with_interview(quoting_survey, whole_interview, (ivy, _) => {
    answer_all(ivy, 1, "place=office")
    expect standing(answer(ivy, 1, "hours=short"))
      == ["Did you like it at the office?", "worked place hours usual", "", "liked", ""]
    expect standing(answer(ivy, 1, "liked=yes"))
      == ["end", "worked place hours usual liked", "", "", ""]
    expect standing(answer(ivy, 1, "place=home"))
      == ["How long at home?", "worked place", "usual", "hours liked", ""]
  })
}

test "a different choice outdates the answers that quote it in turn" {
  with_interview(quoting_survey, whole_interview, (ivy, _) => {
    answer_all(ivy, 1, "place=office")
    expect standing(answer(ivy, 1, "hours=long"))
      == ["Is 6 hours or more usual?", "worked place hours", "", "usual liked", ""]
  })
}

test "outdated answers outlast a restart, and come back if the correction is undone" {
  with_interview(quoting_survey, whole_interview, (ivy, ana) => {
    finished = ivy.get("/interviews/1").body
    answer_all(ivy, 1, "place=office")
    kill()
    scenarios.start([])

    // The second time, it's the same response, which outdates nothing.
    for _ in 0..2 {
      expect answer(ivy, 1, "place=home").body == finished
      expect outcomes(ana) == "1000 1000 1000 1000 0100"
      expect ana.get("/questionnaires/1/counts").int_at("questions.2.choices.short") == 1
    }
  })
}

test "an outdated answer that no route leads to is stranded, and is still outdated on its return" {
  with_interview(quoting_survey, whole_interview, (ivy, ana) => {
    corrected = answer(ivy, 1, "place=office").body
    expect standing(answer(ivy, 1, "worked=no"))
      == ["end", "worked", "", "", "place hours usual liked"]
    expect outcomes(ana) == "1000 0010 0010 0010 0010"
    expect answer(ivy, 1, "worked=yes").body == corrected
    expect outcomes(ana) == "1000 1000 0001 0001 0001"
  })
}

test "a refusal is one more response, for the answers that quote it" {
  with_interview(quoting_survey, whole_interview, (ivy, _) => {
    expect answer(ivy, 1, "place").text_at("next.text") == "How long at that place?"
    expect answer(ivy, 1, "hours").text_at("next.text") == "Is (refused) usual?"
    expect answer(ivy, 1, "place").text_at("next.text") == "Is (refused) usual?"
  })
}

test "an answer that races the correction of its quote is either outdated or given after it" {
  with_interview(quoting_survey, whole_interview, (ivy, ana) => {
    (corrected, answered) = simulate(
      only: [],
      () => tasks.all(() => answer(ivy, 1, "place=office"), () => answer(ivy, 1, "hours=long")),
    )
    expect corrected.status() == 200 and answered.status() == 200
    if answered.text_at("answers.1.choice") == "home" {
      expect standing(ivy.get("/interviews/1"))
        == ["How long at the office?", "worked place", "", "hours usual liked", ""]
      expect outcomes(ana) == "1000 1000 0001 0001 0001"
    } else {
      expect standing(ivy.get("/interviews/1"))
        == ["Is 6 hours or more usual?", "worked place hours", "", "usual liked", ""]
      expect outcomes(ana) == "1000 1000 1000 0001 0001"
    }
  })
}
