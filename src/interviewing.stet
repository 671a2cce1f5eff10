// The routes that start interviews, and record and correct their answers.
import error
import format
import json { Json }
import sql { Row }
import server/db { Page, Tx }
import server/http { Created }
import server/owned
import server/row
import server/row_ids { Id }
import server/verbs { Verbs }
import ./access { Interviewer, Interviews }
import ./design
import ./designing
import ./interview { Interview }
import ./progress { Progress }
import ./questionnaire { Questionnaire }

pub fn add_routes(edit router: http.Router<Text>) {
  router.change("POST /interviews", start)
  router.read("GET /interviews", list)
  router.query("GET /interviews/:id", show)
}

data Case is Json, Row {
  id: Id<Interviews>,
  questionnaire_id: Int,
  respondent: Text,
  next_question: Text?,
}

data View is Json {
  id: Id<Interviews>,
  questionnaire_id: Int,
  respondent: Text,
  progress: format.Flat<Progress>,
}

// Its answers are part of the interview, and an open questionnaire's words never change.
View is row_ids.Searchable { skip progress }

fn view(case: Case, questionnaire: Questionnaire, interview: Interview) -> View {
  View {
    id: case.id,
    questionnaire_id: case.questionnaire_id,
    respondent: case.respondent,
    progress: format.Flat(progress.of(questionnaire, interview)),
  }
}

// The survey's own code for a person, such as a case number.
type Respondent = Text where design.is_prose(it, 100), "must be 1 to 100 printable characters"

data NewInterview is Json { questionnaire_id: Int, respondent: Respondent }

fn start(interviewer: Interviewer, edit tx: Tx, new: NewInterview) -> Created<View> {
  questionnaire = designing.load(edit tx, access.open_questionnaires(), new.questionnaire_id)

  // If anyone has interviewed this respondent already, the unique key makes the reply a 409.
  case = row.required(tx.execute_one<Case>("""
    insert into {access.own_interviews(interviewer)} (questionnaire_id, respondent, next_question)
    values ({new.questionnaire_id}, {new.respondent}, {questionnaire.key_of(0)}) returning *
    """))

  responses: List<Size?> = List.filled(questionnaire.flow.end(), none)
  Created(view(case, questionnaire, Interview(questionnaire.flow, responses)))
}

data Filter is http.Query { questionnaire_id: Int? = none, respondent: Respondent? = none }

fn list(interviewer: Interviewer, filter: Filter, paging: owned.Wanted<100>) -> Page<Case> {
  var rows = access.own_interviews(interviewer).read_only()
  if filter.questionnaire_id is some(id) { rows = rows.where("questionnaire_id = {id}") }
  if filter.respondent is some(respondent) { rows = rows.where("respondent = {respondent}") }
  db.page<Case>(rows, "id", paging.page())
}

fn show(interviewer: Interviewer, edit tx: Tx, id: Int) -> View {
  case = error.found(tx.find<Case>(access.own_interviews(interviewer), id))
  questionnaire = designing.load(edit tx, access.open_questionnaires(), case.questionnaire_id)
  responses: List<Size?> = List.filled(questionnaire.flow.end(), none)
  view(case, questionnaire, Interview(questionnaire.flow, responses))
}
