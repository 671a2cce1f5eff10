// The route that gives analysts their counts.
import server/db { Tx }
import server/http
import server/verbs { Verbs }
import ./access { Analyst, AnswerGroup, ConditionToCount, ConditionsToCount, StandingGroup }
import ./counts { Counts }
import ./flow { Condition }
import ./questionnaire { Questionnaire }
import ./saved_designs { load_and_allow_pauses }
import ./situations { Situations }

pub fn add_routes(edit router: http.Router<access.Bearer>) {
  router.query("GET /questionnaires/:id/counts", show)
}

// Both statements see the same moment, so no correction can fall between them.
fn show(analyst: Analyst, edit tx: Tx, id: Int) -> Counts {
  claim before counts.of(counted, _, standing, given) {
    (any load_and_allow_pauses(id: loaded) returned found { loaded == id and found == counted })
      and (any Tx.all<StandingGroup> returned rows { rows == standing })
      and any Tx.all<AnswerGroup> returned rows { rows == given }
  }

  claim if succeeds {
    any counts.of returned made { made == result }
  }

  questionnaire = load_and_allow_pauses(edit tx, access.open_questionnaires(), id)
  situations = Situations.of_open(questionnaire.flow)
  conditions = name_conditions(questionnaire, situations.in_play)
  stops = tx.all<StandingGroup>("select * from {access.standing_groups(analyst, id, conditions)}")
  answers = tx.all<AnswerGroup>("select * from {access.answer_groups(analyst, id)}")
  counts.of(questionnaire, situations, stops, answers)
}

fn name_conditions(questionnaire: Questionnaire, in_play: [List<Condition>]) -> ConditionsToCount {
  var in_play_at = Map<Text, List<ConditionToCount>>(), positions = Map<Condition, Size>()
  for stop, conditions in in_play {
    for at, condition in conditions {
      if not positions.has(condition) { positions[condition] = positions.size }
      in_play_at.get_or_insert(questionnaire.key_of(stop), []).push(ConditionToCount {
        bit: 1 << at,
        question: questionnaire.key_of(condition.question),
        listed: positions[condition],
      })
    }
  }

  ConditionsToCount {
    in_play_at,
    lists: positions.map((condition, _) => name_responses(questionnaire, condition)),
  }
}

fn name_responses(questionnaire: Questionnaire, condition: Condition) -> List<Text?> {
  var keys = List<Text?>()
  for response, is_met in condition.is_met_by {
    if is_met {
      keys.push(questionnaire.choice_of(condition.question, response)?.key)
    }
  }

  keys
}
