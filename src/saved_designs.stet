// Reads a questionnaire's design from the database, for any route that needs it.
import error
import json
import sql { Row }
import server/db { Tx }
import ./access { Questionnaires }
import ./design { Design }
import ./long_work
import ./questionnaire { Questionnaire }

pub data DesignRow is Row { id: Int, is_open: Bool, design: json.AsText<Design> }

// Fails with 404 if it isn't among these rows.
pub fn find(edit tx: Tx, rows: sql.Rows<Questionnaires>, id: Int) -> Design {
  claim if succeeds {
    any Tx.find<DesignRow>(_, _, _) returned some(saved) { saved.design.value == result }
  }

  saved = error.found(tx.find<DesignRow>(rows, id))
  take saved.design.value
}

// For a route that goes on to work through the design, which can take longer than its transaction
// would otherwise be allowed to pause.
pub fn load_and_allow_pauses(
  edit tx: Tx,
  rows: sql.Rows<Questionnaires>,
  id: Int,
) -> Questionnaire {
  claim if succeeds {
    any Tx.find<DesignRow>(_, _, _) returned some(saved) { saved.design.value == result.design }
  }

  loaded = Questionnaire(find(edit tx, rows, id))
  long_work.allow_pauses(edit tx, loaded.design)
  loaded
}
