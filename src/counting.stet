// The route that gives analysts their counts.
import json { Json }
import server/db { Tx }
import server/http
import server/verbs { Verbs }
import ./access { Analyst }
import ./design { Question }
import ./designing
import ./questionnaire { Questionnaire }
import ./tally { Count }

pub fn add_routes(edit router: http.Router<Text>) {
  router.query("GET /questionnaires/:id/counts", show)
}

data QuestionCounts {
  question: Text,
  choices: Map<Text, Int>,
  answered: Int,
  refused: Int,
  skipped: Int,
  pending: Int,
}

data Counts is Json { interviews: Int, finished: Int, questions: List<QuestionCounts> }

// Both statements see the same moment, so no correction can fall between them.
fn show(analyst: Analyst, edit tx: Tx, id: Int) -> Counts {
  questionnaire = designing.load(edit tx, access.open_questionnaires(), id)
  standing = count_standing(analyst, edit tx, id, questionnaire)
  given = count_given(analyst, edit tx, id, questionnaire)
  counts = tally.count(questionnaire.flow, standing, given)
  questions = questionnaire.design.questions
  Counts {
    interviews: standing.sum(),
    finished: standing[questionnaire.flow.end()],
    questions: List.filled_by(counts.size, at => describe(questions[at], counts[at])),
  }
}

fn count_standing(
  analyst: Analyst,
  edit tx: Tx,
  id: Int,
  questionnaire: Questionnaire,
) -> List<Size> {
  var standing: List<Size> = List.filled(questionnaire.flow.end() + 1, 0)
  for group in tx.all<access.StandingGroup>("select * from {access.standing_groups(analyst, id)}") {
    stop = match group.next_question {
      some(key) => questionnaire.number_of(key) else panic("an interview stands at a question")
      none => questionnaire.flow.end()
    }

    standing[stop] = group.interviews
  }

  standing
}

fn count_given(
  analyst: Analyst,
  edit tx: Tx,
  id: Int,
  questionnaire: Questionnaire,
) -> List<List<Size>> {
  var given = questionnaire.flow.nodes.map(node => List.filled(node.exits.size, Size(0)))
  for group in tx.all<access.AnswerGroup>("select * from {access.answer_groups(analyst, id)}") {
    (question, response) = questionnaire.saved_response(group.question, group.choice)
    given[question][response] = group.interviews
  }

  given
}

fn describe(question: Question, count: Count) -> QuestionCounts {
  var choices = Map<Text, Int>()
  for at, choice in question.choices { choices[choice.key] = count.by_choice[at] }
  QuestionCounts {
    question: question.key,
    choices,
    answered: count.by_choice.sum(),
    refused: count.refused,
    skipped: count.skipped,
    pending: count.pending,
  }
}
