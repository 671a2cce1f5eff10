import keys
import server/scenarios { TestClient }
import ./sample_surveys { survey }
import ./scenes {
  add_user, answer_all, open_survey, outcomes, start_interview, with_interview, with_server,
}

with scenarios
with Keys, KeyChecks = scenes.server_keys()

fn conduct(interviewer: TestClient, questionnaire_id: Int, respondent: Str, steps: Str) {
  id = start_interview(interviewer, questionnaire_id, respondent).int_at("id")
  answer_all(interviewer, id, steps)
}

test "counts tell a skip from a refusal, across interviewers and for one questionnaire" {
  with_server(() => {
    (dee, ana) = (add_user("dee", :designer), add_user("ana", :analyst))
    (ivy, ian) = (add_user("ivy", :interviewer), add_user("ian", :interviewer))
    (first, second) = (open_survey(dee, survey), open_survey(dee, survey))
    expect outcomes(ana) == "0000 0000 0000 0000 0000 0000 0000"

    conduct(ivy, first, "R1", "worked=yes place=home")
    conduct(ian, first, "R2", "worked=yes place")
    conduct(ian, first, "R3", "worked=no traveled=no cared=no")
    conduct(ian, first, "R4", "worked")
    conduct(ivy, first, "R5", "")
    conduct(ivy, second, "R1", "worked=yes place=office")

    counts = ana.get("/questionnaires/1/counts")
    expect counts.int_at("interviews") == 5 and counts.int_at("finished") == 1
    expect counts.json_at("questions.1.choices") == `{"home":1,"office":0}`
    expect outcomes(ana) == "3101 1121 0032 1004 0014 1004 0014"
    expect ivy.get("/questionnaires/1/counts").status() == 403
    expect ana.get("/interviews/1").status() == 403
  })
}

test "a stranded answer or refusal counts as a skip, until the correction is undone" {
  with_interview(survey, "worked=yes place=home hours traveled=no cared=no", (ivy, ana) => {
    before = ana.get("/questionnaires/1/counts").body
    expect outcomes(ana) == "1000 1000 0100 1000 0010 1000 0010"

    answer_all(ivy, 1, "worked=no")
    expect outcomes(ana) == "1000 0010 0010 1000 0010 1000 0010"
    answer_all(ivy, 1, "worked=yes")
    expect ana.get("/questionnaires/1/counts").body == before
  })
}
