// Questions that are asked only if earlier answers call for them.
import json
import keys
import server/scenarios
import ./scenes { add_user, with_server }
import ./time_use { conditional_survey, sections, with_ask_if }

with scenarios
with Keys, KeyChecks = scenes.server_keys()

test "an ask_if is saved, and shown as it was sent" {
  with_server(() => {
    dee = add_user("dee", :designer)
    for ask_if in [
      `{"all":[{"question":"worked","choices":["yes"],"refused":true}],"otherwise":"why"}`,
      `{"any":[{"question":"worked","refused":true},{"question":"tired","choices":["no","yes"]}]}`,
      `{"any":[{"question":"worked","choices":[],"refused":true}],"otherwise":"end"}`,
      `{"all":[{"question":"worked","choices":["no","no"],"refused":false}]}`,
    ] {
      id = dee.post("/questionnaires", with_ask_if("mode", ask_if)).int_at("id")
      shown = dee.get("/questionnaires/{id}")
      expect shown.json_at("design.questions.5.ask_if") == ask_if
      expect not shown.json_at("design.questions.4").contains("ask_if")
    }
  })
}

test "an ask_if of the wrong form isn't saved, and the reply names the field" {
  with_server(() => {
    dee = add_user("dee", :designer)
    _ = dee.post("/questionnaires", conditional_survey)
    for (ask_if, field) in [
      (`{"all":[GOOD],"any":[GOOD]}`, ""),
      (`{"otherwise":"end"}`, ""),
      (`{"all":[]}`, ".all"),
      (`{"any":[GOOD,GOOD,GOOD,GOOD,GOOD,GOOD,GOOD,GOOD,GOOD,GOOD,GOOD]}`, ".any"),
      (`{"all":[GOOD],"else":"end"}`, ".else"),
      (`{"all":[{"question":"worked","choices":["yes","maybe"]}]}`, ".all[0].choices[1]"),
      (`{"any":[GOOD,{"question":"worked"}]}`, ".any[1]"),
      (`{"all":[{"question":"worked","choices":[],"refused":false}]}`, ".all[0]"),
      (`{"all":[{"question":"mode","choices":["car"]}]}`, ".all[0].question"),
      (`{"all":[{"question":"end","refused":true}]}`, ".all[0].question"),
      (`{"all":[GOOD],"otherwise":"nowhere"}`, ".otherwise"),
    ] {
      draft = with_ask_if("mode", ask_if.replace("GOOD", `{"question":"cared","refused":true}`))
      for reply in [dee.post("/questionnaires", draft), dee.put("/questionnaires/1", draft)] {
        expect reply.status() == 400 and reply.text_at("field") == "questions[5].ask_if{field}"
      }
    }

    on_first = with_ask_if("worked", `{"all":[{"question":"cared","refused":true}]}`)
    reply = dee.post("/questionnaires", on_first)
    expect reply.status() == 400 and reply.text_at("field") == "questions[0].ask_if"
    expect dee.get("/questionnaires").int_at("items.size") == 1
  })
}

test "a draft can have ten conditions in play, and more only if it has a loop" {
  with_server(() => {
    dee = add_user("dee", :designer)
    expect dee.post("/questionnaires", json.encode(sections(2, 10))).status() == 201

    var draft = sections(1, 11)
    body = json.encode(draft)
    for reply in [dee.post("/questionnaires", body), dee.put("/questionnaires/1", body)] {
      expect reply.status() == 400 and reply.text_at("code") == "too_many_conditions"
      expect reply.text_at("field") == "questions[11]" and reply.contains("in play at q11")
    }

    draft.questions[65].next = "q0"
    expect dee.put("/questionnaires/1", json.encode(draft)).status() == 200
    expect dee.get("/questionnaires/1/check").int_at("endless_route.size") == 67
  })
}
