// The routes that start interviews, and record and correct their answers.
import error
import format
import json { Json }
import sql { Row }
import server/db { Db, Page, Tx }
import server/http { Created }
import server/owned
import server/row
import server/row_ids { Id }
import server/verbs { Verbs }
import ./access { Interviewer, Interviews }
import ./design { ChoiceKey, Design, QuestionKey }
import ./design_rules
import ./interview { Interview }
import ./names { RespondentCode, SavedCode }
import ./progress { Progress }
import ./questionnaire { Questionnaire }
import ./saved_answers
import ./saved_designs { load_and_allow_pauses }

pub fn add_routes(edit router: http.Router<access.Bearer>) {
  router.change("POST /interviews", start)
  router.read("GET /interviews", list)
  router.query("GET /interviews/:id", show)
  router.change("PUT /interviews/:id/answers/:question", answer)
}

data Case is Json, Row {
  id: Id<Interviews>,
  questionnaire_id: Int,
  respondent: Text,
  next_question: Text?,
}

data View is Json {
  id: Id<Interviews>,
  questionnaire_id: Int,
  respondent: Text,
  progress: format.Flat<Progress>,
}

// Its answers are part of the interview, and an open questionnaire's words never change.
View is row_ids.Searchable { skip progress }

fn view(case: Case, questionnaire: Questionnaire, interview: Interview) -> View {
  proved require interview.flow == questionnaire.flow
  claim progress.of(questionnaire, interview) returned (result.progress.value)

  View {
    id: case.id,
    questionnaire_id: case.questionnaire_id,
    respondent: case.respondent,
    progress: format.Flat(progress.of(questionnaire, interview)),
  }
}

data NewInterview is Json { questionnaire_id: Int, respondent: RespondentCode }

fn start(interviewer: Interviewer, edit tx: Tx, new: NewInterview) -> Created<View> {
  questionnaire = load_and_allow_pauses(edit tx, access.open_questionnaires(), new.questionnaire_id)

  // If anyone has interviewed this respondent already, the unique key makes the reply a 409.
  case = row.required(tx.execute_one<Case>("""
    insert into {access.own_interviews(interviewer)} (questionnaire_id, respondent, next_question)
    values ({new.questionnaire_id}, {new.respondent}, {questionnaire.key_of(0)}) returning *
    """))

  Created(view(case, questionnaire, Interview.begin(questionnaire.flow)))
}

data Filter { questionnaire_id: Int? = none, respondent: SavedCode? = none }
Filter is http.Query { null_is_none = false }  // An empty filter would otherwise match everything.

fn list(interviewer: Interviewer, filter: Filter, paging: owned.Wanted<100>) -> Page<Case> {
  var rows = access.own_interviews(interviewer).read_only()
  if filter.questionnaire_id is some(id) { rows = rows.where("questionnaire_id = {id}") }
  if filter.respondent is some(respondent) { rows = rows.where("respondent = {respondent}") }
  db.page<Case>(rows, "id", paging.page())
}

fn show(interviewer: Interviewer, edit tx: Tx, id: Int) -> View {
  claim before view(_, _, shown) {
    any saved_answers.load(id: loaded) returned found { loaded == id and found == shown }
  }

  claim if succeeds {
    any view returned made { made.progress.value == result.progress.value }
  }

  case = error.found(tx.find<Case>(access.own_interviews(interviewer), id))
  questionnaire =
    load_and_allow_pauses(edit tx, access.open_questionnaires(), case.questionnaire_id)
  view(case, questionnaire, saved_answers.load(interviewer, edit tx, id, questionnaire))
}

data NewAnswer is Json { choice: ChoiceKey? = none, refused: Bool = false }

// Answers the next question, or corrects an earlier answer.
fn answer(
  interviewer: Interviewer,
  edit tx: Tx,
  id: Int,
  question: QuestionKey,
  new: NewAnswer,
) -> View {
  // The reply counts the answer that was sent.
  claim if succeeds {
    any load_and_allow_pauses returned found {
      if design_rules.is_sound(found.design) {
        any shown in result.progress.value.answers {
          shown.question == question and shown.choice == new.choice and shown.refused == new.refused
        }
      }
    }
  }

  // A refusal of a required question fails, and nothing is written.
  claim if new.refused
      and any load_and_allow_pauses returned found { requires_answer(found.design, question) } {
    fails and Db.write never called
  }

  // Its question was on the path, and every other answer is as it was loaded.
  claim before view(_, asked, changed) {
    any saved_answers.load(id: loaded) returned earlier {
      loaded == id and every at, other in asked.design.questions {
        if other.key == question {
          earlier.path.has(at)
        } else {
          changed.responses.get(at) == earlier.responses.get(at)
            and changed.given_for.get(at) == earlier.given_for.get(at)
        }
      }
    }
  }

  // The reply shows the interview whose path was saved.
  claim before view(_, _, shown) { saved_answers.save_path(id: id, interview: shown) returned _ }
  claim if succeeds {
    any view returned made { made.progress.value == result.progress.value }
  }

  error.check(new.refused == (new.choice is none), "Send either a choice, or refused as true.")
  case = error.found(tx.find_for_update<Case>(access.own_interviews(interviewer), id))
  questionnaire =
    load_and_allow_pauses(edit tx, access.open_questionnaires(), case.questionnaire_id)
  number = error.found(questionnaire.number_of(question))
  if new.refused and questionnaire.design.questions[number].is_required() {
    fail error.bad_request("That question can't be refused.", code: "answer_required")
  }

  response = error.check_field(
    "choice",
    questionnaire.response_of(number, new.choice),
    "isn't one of this question's choices",
  )

  var interview = saved_answers.load(interviewer, edit tx, id, questionnaire)
  proof design_rules.soundness_agrees(questionnaire)
  if not interview.record(number, response) {
    fail error.conflict("That question isn't on this respondent's path.", code: "not_on_path")
  }

  saved_answers.save_answer(interviewer, edit tx, id, questionnaire, interview, number)
  saved_answers.save_path(interviewer, edit tx, id, questionnaire, interview)
  view(case, questionnaire, interview)
}

spec fn requires_answer(design: Design, key: [u8]) -> Bool {
  any question in design.questions { question.key == key and question.required == true }
}
