// Starts the server on rows that older builds saved.
import keys
import sql
import server/db { Schema }
import server/scenarios { TestClient }
import server/test_db
import ./database
import ./main as service
import ./sample_surveys { quoting_survey }
import ./scenes { add_user, admin, answer, with_token }

with scenarios
with Keys, KeyChecks = scenes.server_keys()

// An older build's migrations, which stop just before the first one whose SQL has this text.
fn steps_before(text: Str) -> List<db.Step> {
  steps = database.Migrations.steps
  at = steps.find_where(step => step.statement().with_placeholders().contains(text))
  copy steps[..at else panic("a migration has that text")]
}

test "an upgrade ends a token that was stored for the first admin, and no other" {
  test_db.run(
    service.main,
    steps_before("add constraint first_admin_has_no_stored_token"),
    inserts: [
      "update account set token_hash = sha256('first')",
      "insert into account (name, role, token_hash) values ('ada', 'admin', sha256('second'))",
    ],
    () => {
      expect with_token("old", "first").get("/questionnaires").status() == 401
      expect with_token("ada", "second").get("/questionnaires").status() == 200
    },
  )
}

// In interview 1 the place was corrected to the office. In 2 it was refused, and then stranded.
// Interview 3 is on a questionnaire with the same keys, whose `hours` has other quotes.
const old_interviews: Sql = `
  do $$ begin
  insert into interview (interviewer_id, questionnaire_id, respondent, next_question)
  values (2, 1, 'R1', null), (2, 1, 'R2', null), (2, 2, 'R3', 'usual');
  insert into answer values
    (1, 'worked', 'yes', true), (1, 'place', 'office', true), (1, 'hours', 'short', true),
    (1, 'usual', 'yes', true), (1, 'liked', null, true),
    (2, 'worked', 'no', true), (2, 'place', null, true), (2, 'hours', 'long', true),
    (3, 'worked', 'yes', true), (3, 'place', 'home', true), (3, 'hours', 'long', true);
  update answer set is_counted = false where interview_id = 2 and question <> 'worked';
  end $$
  `

// The scene gets the interviewer.
fn after_upgrade(scene: fn(TestClient)) {
  first = quoting_survey.replace(`"refused_label": "that place",`, "")
  second = first.replace("How long at \{place}?", `{worked}{place}, or {worked}`)
  inserts: List<Sql> = [
    "insert into account (name, role) values ('ivy', 'interviewer')",
    "insert into questionnaire (design, title) values ({first}::jsonb, 'A'), ({second}::jsonb, 'B')",
    "update questionnaire set is_open = true",
    old_interviews,
  ]

  test_db.run(service.main, steps_before("add column given_for"), inserts: inserts, () => {
    scene(with_token("ivy", admin().post("/accounts/2/token", "").text_at("token")))
  })
}

test "old answers count as given for the quoted responses as they stand at the upgrade" {
  after_upgrade(_ => {
    expect test_db.rows(
      "select interview_id, question, given_for from answer where given_for <> '\{}' order by 1, 2"
    )
      == [
        ["1", "hours", `{"place": "office"}`],
        ["1", "liked", `{"place": "office"}`],
        ["1", "usual", `{"hours": "short"}`],
        ["2", "hours", `{"place": null}`],
        ["3", "hours", `{"place": "home", "worked": "yes"}`],
      ]
  })
}

test "the upgrade changes no path and no count" {
  after_upgrade(ivy => {
    finished = ivy.get("/interviews/1")
    expect finished.json_at("is_finished") == "true" and finished.int_at("answers.size") == 5
    expect ivy.get("/interviews/3").text_at("next.question") == "usual"

    counts = add_user("ana", :analyst).get("/questionnaires/1/counts")
    expect counts.int_at("finished") == 2 and counts.int_at("questions.4.refused") == 1
    expect counts.json_at("questions.2.choices") == `{"short":1,"long":0}`
    expect answer(ivy, 2, "worked=yes").text_at("next.question") == "usual"
  })
}

test "a correction after the upgrade outdates old answers like any others" {
  after_upgrade(ivy => {
    corrected = answer(ivy, 1, "place=home")
    expect corrected.text_at("next.text") == "How long at home?"
    expect corrected.json_at("outdated")
      == `[{"question":"hours","choice":"short","refused":false},{"question":"liked","refused":true}]`
    expect answer(ivy, 1, "place=office").json_at("is_finished") == "true"
  })
}

const old_design: Str = `
  {"title": "Old", "questions": [{"key": "worked", "text": "Did you?", "seconds": 10, "next": "end",
  "choices": [{"key": "yes", "label": "yes"}, {"key": "no", "label": "no"}]}]}
  `

// A later build has to give the same one, since the design hasn't changed.
const old_version: Str = "799c0cd9a05e2883f27cd8b5c7abad3ce9f0c5fcfea9cd6cdcfe5a73364b923c"

test "an older draft has a version and opens with it, and an older code finds its interview" {
  inserts: List<Sql> = [
    "insert into account (name, role) values (' ', 'interviewer')",
    "insert into questionnaire (design, title) select {old_design}::jsonb, 'Old' from generate_series(1, 2)",
    "update questionnaire set is_open = true where id = 1",
    "insert into interview values (1, 2, 1, 'case' || chr(10) || '17', 'worked')",
  ]

  test_db.run(service.main, database.Migrations.steps, inserts: inserts, () => {
    ivy = with_token("ivy", admin().post("/accounts/2/token", "").text_at("token"))
    expect ivy.get("/interviews?respondent=case%0A17").int_at("items.0.id") == 1
    expect answer(ivy, 1, "worked=yes").json_at("is_finished") == "true"

    dee = add_user("dee", :designer)
    expect dee.get("/questionnaires/2").text_at("version") == old_version
    expect dee.post("/questionnaires/2/open?version={old_version}", "").json_at("is_open") == "true"
  })
}
