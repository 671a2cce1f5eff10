import keys
import tasks
import server/scenarios { TestClient, kill }
import server/test_db
import ./sample_surveys { survey }
import ./scenes {
  add_user, answer_all, commits, open_survey, start_interview, with_interview, with_server,
}

with scenarios
with Keys, KeyChecks = scenes.server_keys()

test "an interview starts at the first question of an open questionnaire" {
  with_server(() => {
    (dee, ivy) = (add_user("dee", :designer), add_user("ivy", :interviewer))
    _ = dee.post("/questionnaires", survey)
    expect start_interview(ivy, 1, "R1").status() == 404
    _ = dee.post("/questionnaires/1/open", "")
    expect start_interview(dee, 1, "R1").status() == 403

    started = start_interview(ivy, 1, "R1")
    expect started.status() == 201 and started.text_at("next.text") == "Did you work yesterday?"
    expect started.json_at("next.choices")
      == `[{"key":"yes","label":"Yes"},{"key":"no","label":"No"}]`
    expect ivy.get("/interviews/1").body == started.body
    expect start_interview(ivy, 1, "R1").status() == 409
    expect start_interview(ivy, 1, "R1 ").status() == 400
  })
}

test "a code that's pasted with a no-break space or a byte order mark starts no second interview" {
  with_interview(survey, "", (ivy, _) => {
    for pasted in ["R1\u{a0}", "\u{3000}R1", "\u{feff}R1"] {
      expect start_interview(ivy, 1, pasted).status() == 400
    }
  })
}

test "a code with another kind of space or something invisible inside starts no second interview" {
  with_server(() => {
    (ivy, ana) = (add_user("ivy", :interviewer), add_user("ana", :analyst))
    id = open_survey(add_user("dee", :designer), survey)
    expect start_interview(ivy, id, "case 17").status() == 201
    spaced = ["\u{a0}", "\u{2028}", "\n", "  "].map(gap => "case{gap}17")
    hidden = ["\u{200b}", "\u{ad}", "\u{202e}", "\u{7f}"].map(invisible => "ca{invisible}se 17")
    for code in spaced + hidden {
      refusal = start_interview(ivy, id, code)
      expect refusal.status() == 400 and refusal.text_at("field") == "respondent"
    }

    expect ana.get("/questionnaires/{id}/counts").int_at("interviews") == 1
    for code in ["Case 17", "José 4", "a+b/7 50%"] {
      expect start_interview(ivy, id, code).status() == 201
    }
  })
}

test "an interviewer finds their own interviews, and nobody else's" {
  with_server(() => {
    (ivy, ian) = (add_user("ivy", :interviewer), add_user("ian", :interviewer))
    dee = add_user("dee", :designer)
    (first, second) = (open_survey(dee, survey), open_survey(dee, survey))
    for (id, respondent) in [(first, "R1"), (second, "R1"), (second, "R2")] {
      expect start_interview(ivy, id, respondent).status() == 201
    }

    expect ivy.get("/interviews").int_at("items.size") == 3
    found = ivy.get("/interviews?questionnaire_id={second}&respondent=R1")
    expect found.int_at("items.size") == 1 and found.int_at("items.0.id") == 2
    expect ian.get("/interviews").int_at("items.size") == 0
    expect ian.get("/interviews/1").status() == 404
  })
}

test "when two interviewers start on one respondent at once, only one does" {
  with_server(() => {
    id = open_survey(add_user("dee", :designer), survey)
    interviewers = [add_user("ivy", :interviewer), add_user("ian", :interviewer)]
    statuses = simulate(
      only: [],
      () => tasks.map_index(2, i => start_interview(interviewers[i], id, "R1").status()),
    )
    expect statuses.sorted() == [201, 409]
  })
}

test "an interview whose saved code is now refused can still be found, shown and answered" {
  code = each("R2\u{a0}", "R\n2", "R  2", "R\u{200b}2", "R\u{7f}2", "R\u{2028}2")
  with_interview(survey, "", (ivy, _) => {
    expect commits(["insert into interview values (2, 3, 1, {code}, 'worked')"])
    expect ivy.get("/interviews?respondent={code.percent_encode()}").int_at("items.0.id") == 2
    expect ivy.get("/interviews/2").text_at("respondent") == code
    answer_all(ivy, 2, "worked=no")
  })
}

test "an answer has to fit its question, and be on the path" {
  with_interview(survey, "worked=no", (ivy, _) => {
    before = ivy.get("/interviews/1").body
    expect scenes.answer(ivy, 1, "place=home").text_at("code") == "not_on_path"
    expect scenes.answer(ivy, 1, "cared=no").text_at("code") == "not_on_path"
    expect scenes.answer(ivy, 1, "traveled=car").text_at("field") == "choice"
    expect scenes.answer(ivy, 1, "end=no").status() == 404
    expect scenes.answer(add_user("ian", :interviewer), 1, "traveled=no").status() == 404
    for body in [`{}`, `{"refused":false}`, `{"choice":"no","refused":true}`] {
      expect ivy.put("/interviews/1/answers/traveled", body).status() == 400
    }

    expect ivy.get("/interviews/1").body == before
  })
}

test "stranded answers outlast a restart, and come back if the correction is undone" {
  with_interview(survey, "worked=yes place=home hours traveled=no cared=no", (ivy, _) => {
    finished = ivy.get("/interviews/1").body
    corrected = scenes.answer(ivy, 1, "worked=no")
    expect corrected.json_at("stranded")
      == `[{"question":"place","choice":"home","refused":false},{"question":"hours","refused":true}]`

    kill()
    scenarios.start([])
    expect ivy.get("/interviews/1").body == corrected.body
    expect scenes.answer(ivy, 1, "place=office").status() == 409
    expect scenes.answer(ivy, 1, "worked=yes").body == finished
  })
}

test "an answer that races the correction which strands it is never counted" {
  with_interview(survey, "worked=yes", (ivy, _) => {
    (corrected, answered) = simulate(
      only: [],
      () => tasks.all(
        () => scenes.answer(ivy, 1, "worked=no").status(),
        () => scenes.answer(ivy, 1, "place=home").status(),
      ),
    )
    expect corrected == 200 and answered is 200 | 409
    expect ivy.get("/interviews/1").int_at("stranded.size") == if answered == 200 { 1 } else { 0 }
    expect ivy.get("/interviews").text_at("items.0.next_question") == "traveled"
    expect test_db.rows("select question from answer where is_counted") == [["worked"]]
  })
}

test "a late retry of an answer doesn't undo its correction" {
  with_interview(survey, "", (ivy, _) => {
    retrying = ivy.with_header("idempotency-key", "first answer")
    _ = simulate(only: [:lost_reply], () => scenes.answer(retrying, 1, "worked=yes"))
    expect scenes.answer(retrying, 1, "worked=yes").status() == 200
    answer_all(ivy, 1, "worked=no")
    expect scenes.answer(retrying, 1, "worked=yes").status() == 200
    expect ivy.get("/interviews/1").text_at("answers.0.choice") == "no"
  })
}

test "while the database is down an answer gets 503, and can be sent again afterward" {
  with_interview(survey, "worked=yes", (ivy, _) => {
    scenarios.set_peer("sql", :down)
    expect scenes.answer(ivy, 1, "place=home").status() == 503
    expect scenarios.anonymous().get("/healthz").status() == 200

    scenarios.set_peer("sql", :ok)
    scenarios.wait(10s)
    expect ivy.get("/interviews/1").text_at("next.question") == "place"
    answer_all(ivy, 1, "place=home")
  })
}
