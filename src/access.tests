import keys
import server/access_test { Customer }
import server/request_search
import server/scenarios
import server/test_db
import server/two_worlds
import ./sample_surveys { survey }
import ./scenes { add_user, admin, answer_all, commits, open_survey, start_interview, with_server }

with scenarios
with Keys, KeyChecks = scenes.server_keys()

fn with_open_survey(scene: fn()) {
  with_server(() => {
    // The test tells whose an id is by its value, so an interview mustn't share one with an
    // account or a questionnaire.
    expect commits(["select setval('interview_id_seq', 1000)"])
    _ = open_survey(add_user("dee", :designer), survey)
    scene()
  })
}

// It loops, so it stays a draft however often the test tries to open it.
const secret_draft: Str = `
  {"title": "Unannounced", "questions": [{"key": "worked", "text": "Embargoed?",
  "seconds": 1, "next": "worked", "choices": [{"key": "yes", "label": "Yes"}]}]}
  `

// The same, with each field that a question can have.
const full_secret_draft: Str = `
  {"title": "Unannounced", "questions": [
  {"key": "worked", "text": "Embargoed?", "seconds": 1, "next": "worked", "if_refused": "why",
   "refused_label": "that", "choices": [{"key": "yes", "label": "Yes", "skip_to": "place"}]},
  {"key": "place", "text": "Where?", "seconds": 1, "next": "end", "required": true,
   "ask_if": {"all": [{"question": "worked", "choices": ["yes"]}], "otherwise": "why"},
   "choices": [{"key": "yes", "label": "Yes"}]},
  {"key": "why", "text": "Why?", "seconds": 1, "next": "end",
   "ask_if": {"any": [{"question": "worked", "refused": true}]},
   "choices": [{"key": "yes", "label": "Yes"}]}]}
  `

// The tests of two worlds try each word that they see on each route, so this has few.
const short_survey: Str = `
  {"title": "Work", "questions": [{"key": "worked", "text": "Work",
  "seconds": 1, "next": "end", "choices": [{"key": "yes", "label": "yes"}]}]}
  `

// Each interviewer is a customer. The other roles serve them all, and so are staff.
fn set_up_interviewer(name: Str) -> Customer {
  // The test copies the first request for a token, and that ends the account's last one.
  _ = add_user("spare", :analyst)
  (designer, analyst) = (add_user("dan", :designer), add_user("ana", :analyst))
  draft = designer.post("/questionnaires", full_secret_draft).int_at("id")
  _ = designer.put("/questionnaires/{draft}", full_secret_draft)
  _ = designer.post("/questionnaires/1/open", "")
  _ = analyst.get("/questionnaires/1/counts")

  interviewer = add_user(name, :interviewer)
  for number in 1..=2 {
    id = start_interview(interviewer, 1, "{name} {number}").int_at("id")
    answer_all(interviewer, id, "worked")
    _ = interviewer.put("/interviews/{id}/answers/worked", `{"choice":"yes","refused":false}`)
  }

  _ = interviewer.get("/interviews?after={interviewer.get("/interviews?limit=1").text_at("next")}")
  Customer {
    people: [interviewer],
    staff: [admin(), designer, analyst],
    staff_only: ["/accounts/*", "POST PUT /questionnaires/*", "GET /questionnaires/:id/counts"],
    never_sees: [
      ([interviewer, analyst, admin()], "select title from questionnaire where not is_open"),
      (
        [interviewer, analyst, admin()],
        "select design #>> '\{questions,0,text}' from questionnaire where not is_open",
      ),
      ([designer, analyst, admin()], "select respondent from interview"),
    ],
    never_changes: [
      ([interviewer, analyst, admin()], "select * from questionnaire order by id"),
      ([designer, analyst, admin()], "select * from interview order by id"),
      ([designer, analyst, admin()], "select * from answer order by interview_id, question"),
      (
        [interviewer, designer, analyst],
        "select id, name, role, token_hash::text from account order by id",
      ),
    ],
  }
}

// This finds each route by itself, including any that are added later.
test "no route shows or changes what isn't the caller's, by interviewer or by role" {
  set_time_limit(5m)
  access_test.run(
    with_open_survey,
    set_up_interviewer,
    [
      // Every interviewer works from the same open questionnaires.
      :shared_input("POST /interviews", "questionnaire_id"),
      :shared_input("GET /questionnaires/:id", "id"),
      :shared_input("GET /questionnaires/:id/check", "id"),
    ],
    read_rows: test_db.rows,
  )
}

// A write that the database's rules refuse gets a 500, so this also looks for one of those.
test "no generated request panics or gets a 500" (seed: request_search.Seed) {
  set_time_limit(5m)
  request_search.run(with_open_survey, seed, set_up_interviewer, requests: 60)
}

test "only designers can tell that there's a draft" {
  set_time_limit(5m)
  two_worlds.run(with_server, worlds => {
    (dee, ivy, ana) =
      (add_user("dee", :designer), add_user("ivy", :interviewer), add_user("ana", :analyst))
    _ = start_interview(ivy, open_survey(dee, short_survey), "R1")
    outsiders = [ivy, ana, admin()]
    _ = worlds.secretly(owner: dee, outsiders, () => dee.post("/questionnaires", secret_draft))
    for outsider in outsiders {
      _ = outsider.put("/questionnaires/2", short_survey)
      _ = start_interview(outsider, 2, "R2")
      _ = scenes.answer(outsider, 1, "worked=yes")
    }

    worlds.also_get(["/questionnaires?limit=1"])
  })
}

// Starting an interview is meant to tell, since a respondent mustn't be interviewed twice.
test "only its interviewer can tell who an interview is of" {
  set_time_limit(5m)
  two_worlds.run(
    with_server,
    worlds => {
      (dee, ana) = (add_user("dee", :designer), add_user("ana", :analyst))
      (ivy, ian) = (add_user("ivy", :interviewer), add_user("ian", :interviewer))
      id = open_survey(dee, short_survey)
      _ = start_interview(ian, id, "Mr Known")
      outsiders = [ian, dee, ana, admin()]
      _ = worlds.secretly_either(
        owner: ivy,
        outsiders,
        () => start_interview(ivy, id, "Mrs Avery"),
        () => start_interview(ivy, id, "Mrs Zorro"),
      )
      answer_all(ivy, 2, "worked=yes")
      for outsider in outsiders { _ = outsider.put("/questionnaires/1", short_survey) }
      worlds.also_get(["/interviews?respondent=Mrs%20Avery"])
    },
    except: ["POST /interviews"],
  )
}
