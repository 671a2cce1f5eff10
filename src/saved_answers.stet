// Loads and saves an interview's answers. The rows have the design's keys, and an Interview has the
// flow's numbers.
import json
import sql { Row }
import server/db { Tx }
import ./access { Interviewer }
import ./design { Design }
import ./interview { Interview }
import ./questionnaire { Questionnaire }

// The key of each question that's quoted, with its choice, or none for a refusal.
type SavedQuotes = Map<Text, Text?>

data SavedAnswer is Row { question: Text, choice: Text?, given_for: json.AsText<SavedQuotes> }

pub fn load(
  interviewer: Interviewer,
  edit tx: Tx,
  id: Int,
  questionnaire: Questionnaire,
) -> Interview {
  claim if succeeds {
    result.flow == questionnaire.flow
      and any Tx.all<SavedAnswer> returned found {
        responses_match_rows(questionnaire.design, found, result.responses)
          and given_for_matches_rows(questionnaire, found, result.responses, result.given_for)
      }
  }

  rows = tx.all<SavedAnswer>(
    "select question, choice, given_for from {access.own_answers(interviewer)} where interview_id = {id}"
  )

  var responses: List<Size?> = List.filled(questionnaire.flow.end(), none)
  var given_for: List<List<Size?>> = List.filled(questionnaire.flow.end(), [])
  for at, saved in rows {
    invariant responses_match_rows(questionnaire.design, rows[..at], responses)
    invariant given_for_matches_rows(questionnaire, rows[..at], responses, given_for)

    (question, response) = questionnaire.saved_response(saved.question, saved.choice)
    responses[question] = response
    given_for[question] = number_quotes(questionnaire, question, saved.given_for.value)
  }

  Interview(questionnaire.flow, responses, given_for)
}

fn number_quotes(questionnaire: Questionnaire, question: Size, saved: SavedQuotes) -> List<Size?> {
  claim result.size == questionnaire.flow.nodes[question].quotes.size
  claim quotes_agree(questionnaire.design, questionnaire.flow.nodes[question].quotes, saved, result)

  questionnaire.flow.nodes[question].quotes.map(quoted => {
    choice = saved[questionnaire.design.questions[quoted].key]
    some(questionnaire.response_of(quoted, choice) else panic("a saved quote names a choice"))
  })
}

// Saves the answer that the interview has just recorded for this question.
pub fn save_answer(
  interviewer: Interviewer,
  edit tx: Tx,
  id: Int,
  questionnaire: Questionnaire,
  interview: Interview,
  question: Size,
) {
  response = interview.responses[question] else panic("the answer has been recorded")
  choice: Text? = questionnaire.choice_of(question, response)?.key
  given_for = json.AsText(name_quotes(questionnaire, question, interview.given_for[question]))
  tx.execute("""
    insert into {access.own_answers(interviewer).under_parent(id)}
      (question, choice, given_for, is_counted)
    values ({questionnaire.key_of(question)}, {choice}, {given_for}, true)
    on conflict (interview_id, question) do update
      set choice = excluded.choice, given_for = excluded.given_for, is_counted = true
    """)
}

fn name_quotes(questionnaire: Questionnaire, question: Size, given_for: [Size?]) -> SavedQuotes {
  var saved = SavedQuotes()
  for at, quoted in questionnaire.flow.nodes[question].quotes {
    response = given_for[at] else panic("a quoted answer is collected first")
    saved[questionnaire.key_of(quoted)] = questionnaire.choice_of(quoted, response)?.key
  }

  saved
}

// The path follows from the answers. It's saved beside them so that the database can do the
// counting.
pub fn save_path(
  interviewer: Interviewer,
  edit tx: Tx,
  id: Int,
  questionnaire: Questionnaire,
  interview: Interview,
) {
  proved require interview.flow == questionnaire.flow

  counted = questionnaire.keys_of(interview.counted())
  tx.execute("""
    update {access.own_answers(interviewer)} set is_counted = not is_counted
    where interview_id = {id} and is_counted <> (question = any({counted}::text[]))
    """)

  next: Text? = if interview.position() == interview.flow.end() {
    none
  } else {
    questionnaire.key_of(interview.position())
  }

  tx.must_change(
    "update {access.own_interviews(interviewer)} set next_question = {next} where id = {id}"
  )
}

// ## The terms that claims use

// No saved answer is left out, and no response is made up.
spec fn responses_match_rows(design: Design, rows: [SavedAnswer], responses: [Size?]) -> Bool {
  responses.size == design.questions.size and every at, question in design.questions {
    match responses[at] {
      some(response) => any saved in rows {
        saved.question == question.key and question.is_response(response, saved.choice)
      }
      none => every saved in rows { saved.question != question.key }
    }
  }
}

// Each response is given for what was saved with it.
spec fn given_for_matches_rows(
  questionnaire: Questionnaire,
  rows: [SavedAnswer],
  responses: [Size?],
  given_for: [List<Size?>],
) -> Bool {
  responses.size == questionnaire.flow.nodes.size
    and given_for.size == responses.size
    and every at, node in questionnaire.flow.nodes {
      if responses[at] is not none {
        given_for[at].size == node.quotes.size and any saved in rows {
          saved.question == questionnaire.design.questions[at].key
            and quotes_agree(
              questionnaire.design,
              node.quotes,
              saved.given_for.value,
              given_for[at],
            )
        }
      }
    }
}

// The keys name the same responses as the numbers, for each of these questions.
spec fn quotes_agree(
  design: Design,
  quotes: [Size],
  saved: SavedQuotes,
  given_for: [Size?],
) -> Bool {
  every at, quoted in quotes {
    design.questions.get(quoted) is some(question)
      and given_for.get(at) is some(some(response))
      and saved.get(question.key) is some(choice)
      and question.is_response(response, choice)
  }
}
