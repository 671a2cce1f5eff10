// Questions that are asked only if earlier answers call for them.
import json
import keys
import tasks
import server/scenarios { TestClient, kill }
import ./sample_surveys {
  conditional_survey, loops_by_otherwise, never_commutes, commutes_without_mode, sections,
  with_ask_if,
}
import ./scenes {
  add_user, answer, outcomes, standing, start_interview, with_interview, with_server,
}

with scenarios
with Keys, KeyChecks = scenes.server_keys()

test "an ask_if is saved, and shown as it was sent" {
  with_server(() => {
    dee = add_user("dee", :designer)
    for ask_if in [
      `{"all":[{"question":"worked","choices":["yes"],"refused":true}],"otherwise":"why"}`,
      `{"any":[{"question":"worked","refused":true},{"question":"tired","choices":["no","yes"]}]}`,
      `{"any":[{"question":"worked","choices":[],"refused":true}],"otherwise":"end"}`,
      `{"all":[{"question":"worked","choices":["no","no"],"refused":false}]}`,
    ] {
      id = dee.post("/questionnaires", with_ask_if("mode", ask_if)).int_at("id")
      shown = dee.get("/questionnaires/{id}")
      expect shown.json_at("design.questions.5.ask_if") == ask_if
      expect not shown.json_at("design.questions.4").contains("ask_if")
    }
  })
}

test "an ask_if of the wrong form isn't saved, and the reply names the field" {
  with_server(() => {
    dee = add_user("dee", :designer)
    _ = dee.post("/questionnaires", conditional_survey)
    for (ask_if, field) in [
      (`{"all":[GOOD],"any":[GOOD]}`, ""),
      (`{"otherwise":"end"}`, ""),
      (`{"all":[]}`, ".all"),
      (`{"any":[GOOD,GOOD,GOOD,GOOD,GOOD,GOOD,GOOD,GOOD,GOOD,GOOD,GOOD]}`, ".any"),
      (`{"all":[GOOD],"else":"end"}`, ".else"),
      (`{"all":[{"question":"worked","choices":["yes","maybe"]}]}`, ".all[0].choices[1]"),
      (`{"any":[GOOD,{"question":"worked"}]}`, ".any[1]"),
      (`{"all":[{"question":"worked","choices":[],"refused":false}]}`, ".all[0]"),
      (`{"all":[{"question":"mode","choices":["car"]}]}`, ".all[0].question"),
      (`{"all":[{"question":"end","refused":true}]}`, ".all[0].question"),
      (`{"all":[GOOD],"otherwise":"nowhere"}`, ".otherwise"),
    ] {
      draft = with_ask_if("mode", ask_if.replace("GOOD", `{"question":"cared","refused":true}`))
      for reply in [dee.post("/questionnaires", draft), dee.put("/questionnaires/1", draft)] {
        expect reply.status() == 400 and reply.text_at("field") == "questions[5].ask_if{field}"
      }
    }

    on_first = with_ask_if("worked", `{"all":[{"question":"cared","refused":true}]}`)
    reply = dee.post("/questionnaires", on_first)
    expect reply.status() == 400 and reply.text_at("field") == "questions[0].ask_if"
    expect dee.get("/questionnaires").int_at("items.size") == 1
  })
}

test "a draft can have ten conditions in play, and more only if it has a loop" {
  with_server(() => {
    dee = add_user("dee", :designer)
    expect dee.post("/questionnaires", json.encode(sections(2, 10))).status() == 201

    var draft = sections(1, 11)
    body = json.encode(draft)
    for reply in [dee.post("/questionnaires", body), dee.put("/questionnaires/1", body)] {
      expect reply.status() == 400 and reply.text_at("code") == "too_many_conditions"
      expect reply.text_at("field") == "questions[11]" and reply.contains("in play at q11")
    }

    draft.questions[65].next = "q0"
    expect dee.put("/questionnaires/1", json.encode(draft)).status() == 200
    expect dee.get("/questionnaires/1/check").int_at("endless_route.size") == 67
  })
}

test "neither a next that nothing uses nor a loop that nothing leads to lifts that limit" {
  with_server(() => {
    dee = add_user("dee", :designer)
    var unused = sections(1, 11), apart = sections(1, 11)
    edit last = unused.questions[65]
    last.next = "q0"
    last.if_refused = "end"
    for edit choice in last.choices { choice.skip_to = "end" }

    apart.questions[64].next = "end"
    apart.questions[65].next = "q65"
    for draft in [unused, apart] {
      expect dee.post("/questionnaires", json.encode(draft)).text_at("code")
        == "too_many_conditions"
    }
  })
}

const whole_interview: Str =
  "worked=yes traveled=yes cared=no place=office hours=long mode=bus commute=yes tired=no"

test "two interviews at the same question can have different ones ahead" {
  with_interview(conditional_survey, "worked=yes", (ivy, ana) => {
    _ = start_interview(ivy, 1, "R2")
    expect answer(ivy, 2, "worked=no").text_at("next.question") == "traveled"
    expect ivy.get("/interviews/1").text_at("next.question") == "traveled"
    expect outcomes(ana) == "2000 0002 0002 0011 0011 0002 0011 0011 0002"
  })
}

test "a refusal can call for a question, and one that's passed over is skipped, not refused" {
  with_interview(conditional_survey, "worked traveled=no cared=yes", (ivy, ana) => {
    expect ivy.get("/interviews/1").text_at("next.question") == "why"
    refusal = answer(ivy, 1, "mode=car")
    expect refusal.status() == 409 and refusal.text_at("code") == "not_on_path"
    expect answer(ivy, 1, "why=off").text_at("next.question") == "tired"
    expect outcomes(ana) == "0100 1000 1000 0010 0010 0010 0010 1000 0001"
  })
}

test "a correction takes effect at every later ask_if, and can be undone after a restart" {
  with_interview(conditional_survey, whole_interview, (ivy, ana) => {
    first_answers = ivy.get("/interviews/1").json_at("answers")
    expect standing(answer(ivy, 1, "worked=no"))
      == ["Why not?", "worked traveled cared mode", "", "", "place hours commute tired"]
    expect outcomes(ana) == "1000 1000 1000 0010 0010 1000 0010 0001 0010"
    expect answer(ivy, 1, "why=off").json_at("is_finished") == "true"

    kill()
    scenarios.start([])
    restored = answer(ivy, 1, "worked=yes")
    expect standing(restored)
      == ["end", "worked traveled cared place hours mode commute tired", "", "", "why"]
    expect restored.json_at("answers") == first_answers
  })
}

test "an answer whose question will be passed over is stranded, even if it's outdated" {
  with_interview(conditional_survey, whole_interview, (ivy, ana) => {
    expect standing(answer(ivy, 1, "place=home"))
      == ["How long at home?", "worked traveled cared place", "mode tired", "hours", "commute"]
    expect standing(answer(ivy, 1, "hours=long"))
      == ["end", "worked traveled cared place hours mode tired", "", "", "commute"]
    expect outcomes(ana) == "1000 1000 1000 1000 1000 1000 0010 0010 1000"
  })
}

test "an answer that races the correction which passes it over isn't left counted" {
  with_interview(conditional_survey, "worked=no traveled=yes cared=no", (ivy, ana) => {
    (answered, corrected) = simulate(
      only: [],
      () => tasks.all(
        () => answer(ivy, 1, "mode=bus").status(),
        () => answer(ivy, 1, "traveled=no").status(),
      ),
    )
    expect (answered, corrected) is (200, 200) | (409, 200)
    expect ivy.get("/interviews/1").int_at("stranded.size") == Int(answered == 200)
    expect outcomes(ana) == "1000 1000 1000 0010 0010 0010 0010 0001 0010"
  })
}

test "a draft whose conditions make it unsound doesn't open" {
  with_server(() => {
    dee = add_user("dee", :designer)
    for draft in [never_commutes(), commutes_without_mode(), loops_by_otherwise()] {
      id = dee.post("/questionnaires", draft).int_at("id")
      refusal = dee.post("/questionnaires/{id}/open", "")
      expect refusal.status() == 409 and refusal.text_at("code") == "unsound"
    }
  })
}
