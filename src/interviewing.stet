// The routes that start interviews, and record and correct their answers.
import error
import format
import json { Json }
import sql { Row }
import server/db { Db, Page, Tx }
import server/http { Created }
import server/owned
import server/row
import server/row_ids { Id }
import server/verbs { Verbs }
import ./access { Interviewer, Interviews }
import ./design { ChoiceKey, Design, QuestionKey }
import ./design_rules
import ./designing
import ./interview { Interview }
import ./names { RespondentCode, SavedCode }
import ./progress { Progress }
import ./questionnaire { Questionnaire }

pub fn add_routes(edit router: http.Router<access.Bearer>) {
  router.change("POST /interviews", start)
  router.read("GET /interviews", list)
  router.query("GET /interviews/:id", show)
  router.change("PUT /interviews/:id/answers/:question", answer)
}

data Case is Json, Row {
  id: Id<Interviews>,
  questionnaire_id: Int,
  respondent: Text,
  next_question: Text?,
}

data View is Json {
  id: Id<Interviews>,
  questionnaire_id: Int,
  respondent: Text,
  progress: format.Flat<Progress>,
}

// Its answers are part of the interview, and an open questionnaire's words never change.
View is row_ids.Searchable { skip progress }

fn view(case: Case, questionnaire: Questionnaire, interview: Interview) -> View {
  proved require interview.flow == questionnaire.flow
  claim progress.of(questionnaire, interview) returned (result.progress.value)

  View {
    id: case.id,
    questionnaire_id: case.questionnaire_id,
    respondent: case.respondent,
    progress: format.Flat(progress.of(questionnaire, interview)),
  }
}

data NewInterview is Json { questionnaire_id: Int, respondent: RespondentCode }

fn start(interviewer: Interviewer, edit tx: Tx, new: NewInterview) -> Created<View> {
  questionnaire = designing.load(edit tx, access.open_questionnaires(), new.questionnaire_id)

  // If anyone has interviewed this respondent already, the unique key makes the reply a 409.
  case = row.required(tx.execute_one<Case>("""
    insert into {access.own_interviews(interviewer)} (questionnaire_id, respondent, next_question)
    values ({new.questionnaire_id}, {new.respondent}, {questionnaire.key_of(0)}) returning *
    """))

  Created(view(case, questionnaire, Interview.begin(questionnaire.flow)))
}

data Filter { questionnaire_id: Int? = none, respondent: SavedCode? = none }
Filter is http.Query { null_is_none = false }  // An empty filter would otherwise match everything.

fn list(interviewer: Interviewer, filter: Filter, paging: owned.Wanted<100>) -> Page<Case> {
  var rows = access.own_interviews(interviewer).read_only()
  if filter.questionnaire_id is some(id) { rows = rows.where("questionnaire_id = {id}") }
  if filter.respondent is some(respondent) { rows = rows.where("respondent = {respondent}") }
  db.page<Case>(rows, "id", paging.page())
}

fn show(interviewer: Interviewer, edit tx: Tx, id: Int) -> View {
  claim before view(_, _, shown) {
    any load(id: loaded) returned found { loaded == id and found == shown }
  }

  claim if succeeds {
    any view returned made { made.progress.value == result.progress.value }
  }

  case = error.found(tx.find<Case>(access.own_interviews(interviewer), id))
  questionnaire = designing.load(edit tx, access.open_questionnaires(), case.questionnaire_id)
  view(case, questionnaire, load(interviewer, edit tx, id, questionnaire))
}

data NewAnswer is Json { choice: ChoiceKey? = none, refused: Bool = false }

// Answers the next question, or corrects an earlier answer.
fn answer(
  interviewer: Interviewer,
  edit tx: Tx,
  id: Int,
  question: QuestionKey,
  new: NewAnswer,
) -> View {
  // The reply counts the answer that was sent.
  claim if succeeds {
    any designing.load returned found {
      if design_rules.is_sound(found.design) {
        any shown in result.progress.value.answers {
          shown.question == question and shown.choice == new.choice and shown.refused == new.refused
        }
      }
    }
  }

  // A refusal of a required question fails, and nothing is written.
  claim if new.refused
      and any designing.load returned found { requires_answer(found.design, question) } {
    fails and Db.write never called
  }

  // Its question was on the path, and every other answer is as it was loaded.
  claim before view(_, asked, changed) {
    any load(id: loaded) returned earlier {
      loaded == id and every at, other in asked.design.questions {
        if other.key == question {
          earlier.path.has(at)
        } else {
          changed.responses.get(at) == earlier.responses.get(at)
            and changed.given_for.get(at) == earlier.given_for.get(at)
        }
      }
    }
  }

  // The reply shows the interview whose path was saved.
  claim before view(_, _, shown) { save_path(id: id, interview: shown) returned _ }
  claim if succeeds {
    any view returned made { made.progress.value == result.progress.value }
  }

  error.check(new.refused == (new.choice is none), "Send either a choice, or refused as true.")
  case = error.found(tx.find_for_update<Case>(access.own_interviews(interviewer), id))
  questionnaire = designing.load(edit tx, access.open_questionnaires(), case.questionnaire_id)
  number = error.found(questionnaire.number_of(question))
  if new.refused and questionnaire.design.questions[number].is_required() {
    fail error.bad_request("That question can't be refused.", code: "answer_required")
  }

  response = error.check_field(
    "choice",
    questionnaire.response_of(number, new.choice),
    "isn't one of this question's choices",
  )

  var interview = load(interviewer, edit tx, id, questionnaire)
  proof design_rules.soundness_agrees(questionnaire)
  if not interview.record(number, response) {
    fail error.conflict("That question isn't on this respondent's path.", code: "not_on_path")
  }

  given_for = json.AsText(name_quotes(questionnaire, number, interview.given_for[number]))
  tx.execute("""
    insert into {access.own_answers(interviewer).under_parent(id)}
      (question, choice, given_for, is_counted)
    values ({question}, {new.choice}, {given_for}, true)
    on conflict (interview_id, question) do update
      set choice = excluded.choice, given_for = excluded.given_for, is_counted = true
    """)
  save_path(interviewer, edit tx, id, questionnaire, interview)
  view(case, questionnaire, interview)
}

spec fn requires_answer(design: Design, key: [u8]) -> Bool {
  any question in design.questions { question.key == key and question.required == true }
}

// The key of each question that's quoted, with its choice, or none for a refusal.
type SavedQuotes = Map<Text, Text?>

data SavedAnswer is Row { question: Text, choice: Text?, given_for: json.AsText<SavedQuotes> }

fn name_quotes(questionnaire: Questionnaire, question: Size, given_for: [Size?]) -> SavedQuotes {
  var saved = SavedQuotes()
  for at, quoted in questionnaire.flow.nodes[question].quotes {
    response = given_for[at] else panic("a quoted answer is collected first")
    saved[questionnaire.key_of(quoted)] = questionnaire.choice_of(quoted, response)?.key
  }

  saved
}

// The keys name the same responses as the numbers, for each of these questions.
spec fn quotes_agree(
  design: Design,
  quotes: [Size],
  saved: SavedQuotes,
  given_for: [Size?],
) -> Bool {
  every at, quoted in quotes {
    design.questions.get(quoted) is some(question)
      and given_for.get(at) is some(some(response))
      and saved.get(question.key) is some(choice)
      and question.is_response(response, choice)
  }
}

fn number_quotes(questionnaire: Questionnaire, question: Size, saved: SavedQuotes) -> List<Size?> {
  claim result.size == questionnaire.flow.nodes[question].quotes.size
  claim quotes_agree(questionnaire.design, questionnaire.flow.nodes[question].quotes, saved, result)

  questionnaire.flow.nodes[question].quotes.map(quoted => {
    choice = saved[questionnaire.design.questions[quoted].key]
    some(questionnaire.response_of(quoted, choice) else panic("a saved quote names a choice"))
  })
}

// No saved answer is left out, and no response is made up.
spec fn are_responses_of(design: Design, rows: [SavedAnswer], responses: [Size?]) -> Bool {
  responses.size == design.questions.size and every at, question in design.questions {
    match responses[at] {
      some(response) => any saved in rows {
        saved.question == question.key and question.is_response(response, saved.choice)
      }
      none => every saved in rows { saved.question != question.key }
    }
  }
}

// Each response is given for what was saved with it.
spec fn are_quotes_of(
  questionnaire: Questionnaire,
  rows: [SavedAnswer],
  responses: [Size?],
  given_for: [List<Size?>],
) -> Bool {
  responses.size == questionnaire.flow.nodes.size
    and given_for.size == responses.size
    and every at, node in questionnaire.flow.nodes {
      if responses[at] is not none {
        given_for[at].size == node.quotes.size and any saved in rows {
          saved.question == questionnaire.design.questions[at].key
            and quotes_agree(
              questionnaire.design,
              node.quotes,
              saved.given_for.value,
              given_for[at],
            )
        }
      }
    }
}

fn load(interviewer: Interviewer, edit tx: Tx, id: Int, questionnaire: Questionnaire) -> Interview {
  claim if succeeds {
    result.flow == questionnaire.flow
      and any Tx.all<SavedAnswer> returned found {
        are_responses_of(questionnaire.design, found, result.responses)
          and are_quotes_of(questionnaire, found, result.responses, result.given_for)
      }
  }

  rows = tx.all<SavedAnswer>(
    "select question, choice, given_for from {access.own_answers(interviewer)} where interview_id = {id}"
  )

  var responses: List<Size?> = List.filled(questionnaire.flow.end(), none)
  var given_for: List<List<Size?>> = List.filled(questionnaire.flow.end(), [])
  for at, saved in rows {
    invariant are_responses_of(questionnaire.design, rows[..at], responses)
    invariant are_quotes_of(questionnaire, rows[..at], responses, given_for)

    (question, response) = questionnaire.saved_response(saved.question, saved.choice)
    responses[question] = response
    given_for[question] = number_quotes(questionnaire, question, saved.given_for.value)
  }

  Interview(questionnaire.flow, responses, given_for)
}

// The path follows from the answers. It's saved beside them so that the database can do the
// counting.
fn save_path(
  interviewer: Interviewer,
  edit tx: Tx,
  id: Int,
  questionnaire: Questionnaire,
  interview: Interview,
) {
  proved require interview.flow == questionnaire.flow

  counted = questionnaire.keys_of(interview.counted())
  tx.execute("""
    update {access.own_answers(interviewer)} set is_counted = not is_counted
    where interview_id = {id} and is_counted <> (question = any({counted}::text[]))
    """)

  next: Text? = if interview.position() == interview.flow.end() {
    none
  } else {
    questionnaire.key_of(interview.position())
  }

  tx.must_change(
    "update {access.own_interviews(interviewer)} set next_question = {next} where id = {id}"
  )
}
