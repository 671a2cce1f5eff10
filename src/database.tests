// Sends the database writes that no route should make.
import keys
import server/scenarios
import server/test_db
import ./sample_surveys {
  conditional_survey, consent_survey, quoting_survey, survey, with_ask_if, with_required,
}
import ./scenes { add_user, commits, start_interview, with_interview, with_server }

with scenarios
with Keys, KeyChecks = scenes.server_keys()

// Adds two rows for a bad write to aim at: questionnaire 2, which is a draft, and interview 2,
// which has no answers.
fn with_spare_rows(design: Str, steps: Str, scene: fn()) {
  with_interview(design, steps, (ivy, _) => {
    expect add_user("dan", :designer).post("/questionnaires", design).int_at("id") == 2
    expect start_interview(ivy, 1, "R2").int_at("id") == 2
    scene()
  })
}

test "each function in force is the one that src/database.stet points to" {
  with_server(() => {
    for (name, file) in [
      ("check_path", check_path_in_force),
      ("needs_path_check", path_rule),
      ("quoted_responses", given_for),
      ("walk_path", ask_if_rule),
      ("ask_if_holds", ask_if_rule),
    ] {
      source = file.text_if_constant() else panic("a file has no values")
      query: Sql = "select strpos({source}, prosrc) > 0 from pg_proc where proname = {name}"
      expect test_db.rows(query) == [["t"]]
    }
  })
}

test "an interview can only be on an open questionnaire, and starts at its first question" {
  with_spare_rows(survey, "", () => {
    for (questionnaire_id, next) in [(2, "worked"), (1, "place"), (1, "end"), (1, "worked")] {
      is_saved = commits([
        """
          insert into interview (interviewer_id, questionnaire_id, respondent, next_question)
          values (3, {questionnaire_id}, 'R3', {next})
          """,
      ])
      expect is_saved == (questionnaire_id == 1 and next == "worked")
    }
  })
}

// Tries each set of the answers as the counted ones, with each of these questions as the next.
fn expect_only_path(answered: [Str], unanswered: [Str], path: [Str], position: Str?) {
  var stops: List<Str?> = ["end", none]
  for key in answered + unanswered { stops.push(key) }
  for bits in 0..1 << answered.size {
    counted = answered.filter(key => (bits >> (answered.find(key) else 0)) % 2 == 1)
    for next in stops {
      is_saved = commits([
        "update answer set is_counted = (question = any({counted}::text[]))",
        "update interview set next_question = {next} where id = 1",
      ])

      expect is_saved == (counted == path and next == position)
    }
  }
}

test "a stranded answer can't be saved as counted, nor a counted one as stranded" {
  set_time_limit(120s)
  with_spare_rows(survey, "worked=yes place traveled=no cared=no worked=no", () => {
    expect_only_path(
      ["worked", "place", "traveled", "cared"],
      ["hours", "mode"],
      ["worked", "traveled", "cared"],
      none,
    )
  })
}

test "a waiting answer can't be saved as counted, nor the next question as another" {
  set_time_limit(120s)
  with_spare_rows(survey, "worked=yes place traveled=no cared=no place=home", () => {
    expect_only_path(
      ["worked", "place", "traveled", "cared"],
      ["hours", "mode"],
      ["worked", "place"],
      "hours",
    )
  })
}

const quoting_keys: [Str] = ["worked", "place", "hours", "usual", "liked"]
const at_home: Str = "worked=yes place=home hours=short usual=yes liked"

test "an outdated answer can't be saved as counted" {
  set_time_limit(120s)
  with_spare_rows(quoting_survey, "{at_home} place=office", () => {
    expect_only_path(quoting_keys, [], ["worked", "place"], "hours")
  })
}

test "nor can an outdated refusal, and the path can't stop at an answer that isn't outdated" {
  set_time_limit(120s)
  with_spare_rows(quoting_survey, "{at_home} place hours=short", () => {
    expect_only_path(quoting_keys, [], ["worked", "place", "hours", "usual"], "liked")
  })
}

test "a quoted answer can't be corrected while those that quote it stay counted" {
  with_spare_rows(quoting_survey, at_home, () => {
    to_office: sql.Statement = "update answer set choice = 'office' where question = 'place'"
    expect not commits([to_office])
    expect not commits([
      to_office,
      `update answer set given_for = '{"place": "office"}' where given_for ? 'place'`,
    ])
    expect commits([
      to_office,
      "update answer set is_counted = question in ('worked', 'place')",
      "update interview set next_question = 'hours' where id = 1",
    ])
  })
}

test "an outdated answer is only replaced when it's next, and for just the responses that it quotes" {
  with_spare_rows(quoting_survey, "{at_home} place=office", () => {
    expect not commits(["update answer set choice = 'long' where question = 'hours'"])
    for is_counted in [false, true] {
      at_office = `{"place": "office"}`
      expect not commits([
        "update answer set given_for = {at_office}::jsonb, is_counted = {is_counted} where question = 'liked'",
      ])
    }

    for quoted in [`{}`, `{"place": null}`, `{"worked": "yes"}`, `{"place": "office"}`] {
      is_saved = commits([
        "update answer set choice = 'long', given_for = {quoted}::jsonb, is_counted = true where question = 'hours'",
        "update interview set next_question = 'usual' where id = 1",
      ])
      expect is_saved == (quoted == `{"place": "office"}`)
    }
  })
}

test "a question that's passed over can't be saved as counted, or as the next" {
  set_time_limit(120s)
  steps = "worked=yes traveled=no cared=yes place=home worked"
  with_spare_rows(conditional_survey, steps, () => {
    expect_only_path(
      ["worked", "traveled", "cared", "place"],
      ["hours", "mode", "commute", "why", "tired"],
      ["worked", "traveled", "cared"],
      "why",
    )
  })
}

test "an answer can't be corrected while a later ask_if goes by the old one" {
  with_spare_rows(conditional_survey, "worked=no traveled=yes cared=no mode=bus why=off", () => {
    for (question, choice) in [("traveled", "no"), ("cared", "yes"), ("cared", "maybe")] {
      expect not commits(["update answer set choice = {choice} where question = {question}"])
    }

    expect commits(["update answer set choice = null where question in ('worked', 'cared')"])
  })
}

test "the database lets no later or stranded answer make a condition hold" {
  design = with_ask_if(
    "mode",
    `{"any":[{"question":"why","choices":["off"]},{"question":"place","refused":true}]}`,
  ).replace(`By {mode} to`, "To")
  with_spare_rows(design, "worked=yes traveled=no cared=no place worked=no why=off", () => {
    expect not commits(["insert into answer values (1, 'mode', 'car', true, '\{}')"])
  })
}

test "an outdated answer can't be saved as counted where there's an ask_if" {
  steps = "worked=yes traveled=no cared=no place=home hours=long"
  with_spare_rows(conditional_survey, steps, () => {
    expect not commits(["update answer set choice = 'office' where question = 'place'"])
  })
}

test "a required question's refusal can't be saved, even with the path that it would make" {
  is_required = each(false, true)
  design: Text = if is_required { with_required(survey, "worked") } else { survey }
  with_spare_rows(design, "worked=no", () => {
    expect commits(["update answer set choice = null"]) == not is_required
    expect commits([
      "insert into answer values (2, 'worked', null, true, '\{}')",
      "update interview set next_question = 'traveled' where id = 2",
    ]) == not is_required
  })
}

test "nor can it be saved and stranded at once, though a question that isn't required can be refused" {
  steps = "consent=yes worked=yes place=home hours=long tired=no"
  with_spare_rows(consent_survey, steps, () => {
    for question in ["place", "tired"] {
      is_saved = commits([
        "update answer set choice = null where question = {question}",
        "update answer set choice = 'no' where question = 'consent'",
        "update answer set is_counted = (question = 'consent')",
      ])
      expect is_saved == (question == "tired")
    }
  })
}

test "a write to the answers alone has to leave the path right" {
  with_spare_rows(survey, "worked=yes place=home", () => {
    choices: List<Str?> = ["no", "maybe", none]
    for choice in choices {
      expect not commits(["update answer set choice = {choice} where question = 'worked'"])
    }

    expect not commits([
      "insert into answer values (1, 'hours', 'full', true, '\{\"place\": \"home\"}')",
    ])
    expect commits(["update answer set choice = 'office' where question = 'place'"])
  })
}

test "each interview that a transaction changes is checked" {
  with_spare_rows(survey, "", () => {
    for (first, second) in [(1, 2), (2, 1)] {
      expect not commits([
        "update interview set next_question = 'worked' where id = {first}",
        "update interview set next_question = 'place' where id = {second}",
        "update interview set next_question = 'worked' where id = {first}",
      ])
    }
  })
}

test "an answer that's off the path can't be added, changed or moved" {
  with_spare_rows(survey, "worked=yes place=home worked=no", () => {
    expect not commits(["insert into answer values (1, 'mode', 'car', false, '\{}')"])
    expect not commits(["update answer set choice = 'office' where question = 'place'"])
    expect not commits(["update answer set question = 'hours' where question = 'place'"])
    expect not commits(["update answer set interview_id = 2 where question = 'place'"])
    expect commits(["update answer set choice = 'home' where question = 'place'"])
  })
}

test "a stranded answer can't be deleted" {
  with_interview(survey, "worked=yes place=home worked=no", (ivy, _) => {
    expect not commits(["delete from answer where not is_counted"])
    expect ivy.get("/interviews/1").text_at("stranded.0.choice") == "home"
  })
}

test "an interview stays with its interviewer, questionnaire and respondent" {
  with_spare_rows(survey, "", () => {
    expect commits(["update questionnaire set is_open = true where id = 2"])
    expect not commits(["update interview set questionnaire_id = 2 where id = 1"])
    expect not commits(["update interview set interviewer_id = 2 where id = 1"])
    expect not commits(["update interview set respondent = 'R3' where id = 1"])
    expect not commits(["update interview set id = 3 where id = 1"])
    expect not commits(["delete from interview where id = 1"])
  })
}

test "an open questionnaire can't be changed" {
  with_server(() => {
    dee = add_user("dee", :designer)
    _ = dee.post("/questionnaires", survey)
    expect commits(["update questionnaire set is_open = true"])
    expect not commits(["update questionnaire set title = 'Other'"])
    expect dee.get("/questionnaires").text_at("items.0.title") == "Time use"
  })
}

test "an open questionnaire can't be closed or deleted, even if it has no interviews" {
  with_spare_rows(survey, "", () => {
    expect commits(["update questionnaire set is_open = true where id = 2"])
    expect not commits(["update questionnaire set is_open = false where id = 2"])
    expect not commits(["delete from questionnaire where id = 2"])
  })
}

test "the statement that writes a design can't also open it" {
  with_spare_rows(survey, "", () => {
    expect not commits([
      "insert into questionnaire select 3, design, title, true from questionnaire limit 1",
    ])
    expect not commits([
      "update questionnaire set design = design - 'max_seconds', is_open = true where id = 2",
    ])
    expect commits(["update questionnaire set design = design - 'max_seconds' where id = 2"])
  })
}

test "an account's role never changes" {
  with_spare_rows(survey, "", () => {
    expect not commits(["update account set role = 'analyst' where name = 'ivy'"])
    expect commits(["update account set name = 'Ivy' where name = 'ivy'"])
  })
}
