import json
import keys
import server/scenarios { Reply, TestClient }
import ./design { AskIf, Choice, Condition, Design, Question }
import ./sample_surveys { yes_or_no }
import ./scenes { add_user, with_server }

with scenarios
with Keys, KeyChecks = scenes.server_keys()

// Each condition is like "worked=yes".
fn asked_if_any(key: Str, next: Str, conditions: Str) -> Question {
  any = conditions.words().map(each => {
    (question, choice) = each.cut('=')
    Condition { question, choices: [choice else panic("it has a choice")] }
  })

  Question { ..yes_or_no(key, next), ask_if: AskIf { any } }
}

fn check_of(designer: TestClient, questions: List<Question>) -> Reply {
  design = json.encode(Design { title: "Conditions", questions })
  designer.get("/questionnaires/{designer.post("/questionnaires", design).int_at("id")}/check")
}

test "a condition on a later question is listed, and doesn't prevent opening" {
  with_server(() => {
    dee = add_user("dee", :designer)
    var late: List<Question> = [
      yes_or_no("worked", "tired"),
      asked_if_any("tired", "cared", "worked=yes cared=yes"),
      yes_or_no("cared", "end"),
    ]
    check = check_of(dee, late)
    expect check.json_at("misplaced_conditions") == `[{"question":"tired","names":"cared"}]`
    expect check.json_at("can_open") == "true"
    expect dee.post("/questionnaires/1/open", "").status() == 200

    mended: List<Question> = [
      yes_or_no("worked", "cared"),
      yes_or_no("cared", "tired"),
      asked_if_any("tired", "end", "worked=yes cared=yes"),
    ]
    expect check_of(dee, mended).json_at("misplaced_conditions") == "[]"

    late[2].choices[0].skip_to = "tired"
    looping = check_of(dee, late)
    expect looping.json_at("endless_route") == `["worked","tired","cared","tired"]`
    expect looping.json_at("misplaced_conditions") == "[]"
  })
}

test "two conditions on a question of another branch are listed once" {
  with_server(() => {
    dee = add_user("dee", :designer)
    var questions: List<Question> = [
      yes_or_no("worked", "place"),
      yes_or_no("place", "end"),
      asked_if_any("why", "end", "worked=no place=home place=office"),
    ]
    questions[0].choices[1].skip_to = "why"
    questions[1].choices = ["home", "office"].map(key => Choice { key, label: key })
    expect check_of(dee, questions).json_at("misplaced_conditions")
      == `[{"question":"why","names":"place"}]`

    questions[1].next = "why"
    expect check_of(dee, questions).json_at("misplaced_conditions") == "[]"
  })
}

test "the list goes by the order of questions and then of conditions, reachable or not" {
  with_server(() => {
    // Nothing leads to `z`, though it leads to `m`.
    questions: List<Question> = [
      yes_or_no("a", "m"),
      asked_if_any("z", "m", "y=yes a=yes"),
      asked_if_any("m", "b", "y=yes z=yes b=yes y=no a=yes"),
      yes_or_no("b", "y"),
      yes_or_no("y", "end"),
    ]
    listed = json.decode<List<Map<Text, Text>>>(
      check_of(add_user("dee", :designer), questions).json_at("misplaced_conditions")
    )
    expect listed.map(each => each.values().join(" ")) == ["z y", "z a", "m y", "m b"]
  })
}

test "an otherwise is a link, but a required question's if_refused isn't" {
  with_server(() => {
    dee = add_user("dee", :designer)
    var questions: List<Question> = [
      Question { ..yes_or_no("a", "b"), if_refused: "c" },
      asked_if_any("b", "end", "a=yes"),
      asked_if_any("c", "end", "a=yes"),
    ]
    expect check_of(dee, questions).int_at("misplaced_conditions.size") == 0
    questions[0].required = true
    expect check_of(dee, questions).json_at("misplaced_conditions")
      == `[{"question":"c","names":"a"}]`
    if edit questions[1].ask_if is some(rule) { rule.otherwise = "c" }
    expect check_of(dee, questions).int_at("misplaced_conditions.size") == 0
  })
}
