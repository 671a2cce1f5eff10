// Helpers for tests that run the real server beside an empty database.
import json
import keys { FakeKeys }
import sql
import server/db { Schema }
import server/scenarios { Reply, TestClient, as_user }
import server/test_db
import ./access { Role }
import ./database
import ./main as service

const admin_token: Str = "the admin's token for tests"

// The test database accepts any client, so its password is empty.
pub fn server_keys() -> FakeKeys {
  FakeKeys.with_keys([("DATABASE_URL", "".bytes), ("ADMIN_TOKEN", admin_token.bytes)])
}

pub fn with_server(scene: fn()) { test_db.run(service.main, database.Migrations.steps, scene) }

pub fn with_token(name: Str, token: Str) -> TestClient {
  as_user(name).with_header("authorization", "Bearer {token}")
}

pub fn admin() -> TestClient { with_token("admin", admin_token) }

pub fn add_user(name: Str, role: Role) -> TestClient {
  body = json.object().text("name", name).text("role", role.name).finish()
  id = admin().post("/accounts", body).int_at("id")
  with_token(name, admin().post("/accounts/{id}/token", "").text_at("token"))
}

// Returns the questionnaire's id.
pub fn open_survey(designer: TestClient, design: Str) -> Int {
  id = designer.post("/questionnaires", design).int_at("id")
  expect designer.post("/questionnaires/{id}/open", "").status() == 200
  id
}

pub fn start_interview(interviewer: TestClient, questionnaire_id: Int, respondent: Str) -> Reply {
  body = json.object().int("questionnaire_id", questionnaire_id).text("respondent", respondent)
  interviewer.post("/interviews", body.finish())
}

// A step is like "worked=yes", or just a question's key for a refusal.
pub fn answer(interviewer: TestClient, id: Int, step: Str) -> Reply {
  (question, choice) = step.cut('=')
  body = match choice {
    some(key) => json.object().text("choice", key).finish()
    none => `{"refused":true}`
  }

  interviewer.put("/interviews/{id}/answers/{question}", body)
}

pub fn answer_all(interviewer: TestClient, id: Int, steps: Str) {
  for step in steps.words() { expect answer(interviewer, id, step).status() == 200 }
}

// Questionnaire 1 has this design, and is open. Interview 1 is of R1, and has these steps. The
// scene gets its interviewer, who has account 3, and an analyst. The designer has account 2.
pub fn with_interview(design: Str, steps: Str, scene: fn(TestClient, TestClient)) {
  with_server(() => {
    (dee, ivy) = (add_user("dee", :designer), add_user("ivy", :interviewer))
    _ = start_interview(ivy, open_survey(dee, design), "R1")
    answer_all(ivy, 1, steps)
    scene(ivy, add_user("ana", :analyst))
  })
}

pub fn refuses(reply: Reply, field: Str) -> Bool {
  reply.status() == 400 and reply.text_at("field") == field
}

// The next question's words, and the questions in `answers`, `waiting`, `outdated` and `stranded`.
pub fn standing(reply: Reply) -> List<Text> {
  next: Text = if reply.json_at("is_finished") == "true" {
    "end"
  } else {
    reply.text_at("next.text")
  }

  [next] + ["answers", "waiting", "outdated", "stranded"].map(
    list => List
      .filled_by(reply.int_at("{list}.size"), at => reply.text_at("{list}.{at}.question"))
      .join(" ")
  )
}

// Each question's answered, refused, skipped and pending counts, as four digits.
pub fn outcomes(analyst: TestClient) -> Text {
  counts = analyst.get("/questionnaires/1/counts")
  List
    .filled_by(
      counts.int_at("questions.size"),
      at => ["answered", "refused", "skipped", "pending"]
        .map(name => counts.json_at("questions.{at}.{name}"))
        .join(""),
    )
    .join(" ")
}

// Sends the statements straight to the database, in one transaction.
pub fn commits(statements: [sql.Statement]) -> Bool {
  with db.Pool = db.new_pool(), db.Db = test_db.of_scene() {
    db.transaction(tx => {
      for statement in statements { tx.execute(statement) }
    }) catch _ {
      return false
    }
  }

  true
}

// Everything in the service's own tables.
pub fn saved_rows() -> List<List<List<Text?>>> {
  [
    test_db.rows("select account::text from account order by id"),
    test_db.rows("select questionnaire::text from questionnaire order by id"),
    test_db.rows("select interview::text from interview order by id"),
    test_db.rows("select answer::text from answer order by interview_id, question"),
  ]
}
