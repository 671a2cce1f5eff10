// Sends the database writes that no route should make.
import keys
import server/scenarios
import server/test_db
import ./scenes { add_user, answer_all, open_survey, start_interview, with_server }
import ./time_use { survey }

with scenarios
with Keys, KeyChecks = scenes.server_keys()

// Questionnaire 1 is open and 2 is a draft. Interview 1 has these steps, and 2 has none.
fn with_interview(steps: Str, scene: fn()) {
  with_server(() => {
    (dee, ivy) = (add_user("dee", :designer), add_user("ivy", :interviewer))
    id = open_survey(dee, survey)
    _ = dee.post("/questionnaires", survey)
    for respondent in ["R1", "R2"] { _ = start_interview(ivy, id, respondent) }
    answer_all(ivy, 1, steps)
    scene()
  })
}

// Sends the statements in one transaction.
fn commits(statements: [sql.Statement]) -> Bool {
  with db.Pool = db.new_pool(), db.Db = test_db.of_scene() {
    db.transaction(tx => {
      for statement in statements { tx.execute(statement) }
    }) catch _ {
      return false
    }
  }

  true
}

test "an interview can only be on an open questionnaire, and starts at its first question" {
  with_interview("", () => {
    for (questionnaire_id, next) in [(2, "worked"), (1, "place"), (1, "end"), (1, "worked")] {
      is_saved = commits([
        """
          insert into interview (interviewer_id, questionnaire_id, respondent, next_question)
          values (3, {questionnaire_id}, 'R3', {next})
          """,
      ])
      expect is_saved == (questionnaire_id == 1 and next == "worked")
    }
  })
}

// Tries each set of the four answers as the counted ones, with each next question.
fn expect_only_path(path: [Str], position: Str?) {
  answered = ["worked", "place", "traveled", "cared"]
  stops: List<Str?> = ["worked", "place", "hours", "traveled", "mode", "cared", "end", none]
  for bits in 0..16 {
    counted = answered.filter(key => (bits >> (answered.find(key) else 0)) % 2 == 1)
    for next in stops {
      is_saved = commits([
        "update answer set is_counted = (question = any({counted}::text[]))",
        "update interview set next_question = {next} where id = 1",
      ])

      expect is_saved == (counted == path and next == position)
    }
  }
}

test "a stranded answer can't be saved as counted, nor a counted one as stranded" {
  set_time_limit(120s)
  with_interview("worked=yes place traveled=no cared=no worked=no", () => {
    expect_only_path(["worked", "traveled", "cared"], none)
  })
}

test "a waiting answer can't be saved as counted, nor the next question as another" {
  set_time_limit(120s)
  with_interview("worked=yes place traveled=no cared=no place=home", () => {
    expect_only_path(["worked", "place"], "hours")
  })
}

test "a write to the answers alone has to leave the path right" {
  with_interview("worked=yes place=home", () => {
    choices: List<Str?> = ["no", "maybe", none]
    for choice in choices {
      expect not commits(["update answer set choice = {choice} where question = 'worked'"])
    }

    expect not commits([
      "insert into answer values (1, 'hours', 'full', true, '\{\"place\": \"home\"}')",
    ])
    expect commits(["update answer set choice = 'office' where question = 'place'"])
  })
}

test "each interview that a transaction changes is checked" {
  with_interview("", () => {
    for (first, second) in [(1, 2), (2, 1)] {
      expect not commits([
        "update interview set next_question = 'worked' where id = {first}",
        "update interview set next_question = 'place' where id = {second}",
        "update interview set next_question = 'worked' where id = {first}",
      ])
    }
  })
}

test "an answer that's off the path can't be added, changed or moved" {
  with_interview("worked=yes place=home worked=no", () => {
    expect not commits(["insert into answer values (1, 'mode', 'car', false, '\{}')"])
    expect not commits(["update answer set choice = 'office' where question = 'place'"])
    expect not commits(["update answer set question = 'hours' where question = 'place'"])
    expect not commits(["update answer set interview_id = 2 where question = 'place'"])
    expect commits(["update answer set choice = 'home' where question = 'place'"])
  })
}

test "an interview stays with its interviewer, questionnaire and respondent" {
  with_interview("", () => {
    expect commits(["update questionnaire set is_open = true where id = 2"])
    expect not commits(["update interview set questionnaire_id = 2 where id = 1"])
    expect not commits(["update interview set interviewer_id = 2 where id = 1"])
    expect not commits(["update interview set respondent = 'R3' where id = 1"])
    expect not commits(["update interview set id = 3 where id = 1"])
    expect not commits(["delete from interview where id = 1"])
  })
}

test "an open questionnaire can't be closed or deleted, even if it has no interviews" {
  with_interview("", () => {
    expect commits(["update questionnaire set is_open = true where id = 2"])
    expect not commits(["update questionnaire set is_open = false where id = 2"])
    expect not commits(["delete from questionnaire where id = 2"])
  })
}

test "the statement that writes a design can't also open it" {
  with_interview("", () => {
    expect not commits([
      "insert into questionnaire select 3, design, title, true from questionnaire limit 1",
    ])
    expect not commits([
      "update questionnaire set design = design - 'max_seconds', is_open = true where id = 2",
    ])
    expect commits(["update questionnaire set design = design - 'max_seconds' where id = 2"])
  })
}

test "an account's role never changes" {
  with_interview("", () => {
    expect not commits(["update account set role = 'analyst' where name = 'ivy'"])
    expect commits(["update account set name = 'Ivy' where name = 'ivy'"])
  })
}
