// The route that gives analysts their counts.
import server/db { Tx }
import server/http
import server/verbs { Verbs }
import ./access { Analyst, AnswerGroup, StandingGroup }
import ./counts { Counts }
import ./designing

pub fn add_routes(edit router: http.Router<access.Bearer>) {
  router.query("GET /questionnaires/:id/counts", show)
}

// Both statements see the same moment, so no correction can fall between them.
fn show(analyst: Analyst, edit tx: Tx, id: Int) -> Counts {
  claim before counts.of(counted, standing, given) {
    (any designing.load(id: loaded) returned found { loaded == id and found == counted })
      and (any Tx.all<StandingGroup> returned rows { rows == standing })
      and any Tx.all<AnswerGroup> returned rows { rows == given }
  }

  claim if succeeds {
    any counts.of returned made { made == result }
  }

  questionnaire = designing.load(edit tx, access.open_questionnaires(), id)
  stops = tx.all<StandingGroup>("select * from {access.standing_groups(analyst, id)}")
  answers = tx.all<AnswerGroup>("select * from {access.answer_groups(analyst, id)}")
  counts.of(questionnaire, stops, answers)
}
