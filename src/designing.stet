// The routes that save and show questionnaires.
import error
import json { Json }
import sql { Row }
import server/db { Page, Tx }
import server/http { Created, SignedIn }
import server/owned
import server/row
import server/row_ids { Id }
import server/verbs { Verbs }
import ./access { Designer, Questionnaires }
import ./design { Design }
import ./questionnaire { Questionnaire }

pub fn add_routes(edit router: http.Router<Text>) {
  router.read("GET /questionnaires", list)
  router.read("GET /questionnaires/:id", show)
  router.with(http.Options { max_body: 2_000_000 }, group => {
    group.change("POST /questionnaires", add)
    group.change("PUT /questionnaires/:id", replace_draft)
  })
}

data Summary is Json, Row { id: Id<Questionnaires>, title: Text, is_open: Bool }
data Saved is Json, Row { id: Int, is_open: Bool, design: json.AsText<Design> }

fn list(user: SignedIn<Text>, paging: owned.Wanted<100>) -> Page<Summary> {
  db.page<Summary>(access.visible_questionnaires(user), "id", paging.page())
}

fn show(user: SignedIn<Text>, id: Int) -> Saved {
  error.found(db.one<Saved>("select * from {access.visible_questionnaires(user)} where id = {id}"))
}

// A draft may have loops, unreachable questions and unsafe quotes, but its keys have to make sense.
fn add(designer: Designer, edit tx: Tx, new: Design) -> Created<Summary> {
  _ = Questionnaire(new)
  Created(row.required(tx.execute_one<Summary>("""
    insert into {access.editable_questionnaires(designer)} (design, title)
    values ({json.AsText(new)}, {new.title}) returning id, title, is_open
    """)))
}

fn replace_draft(designer: Designer, edit tx: Tx, id: Int, new: Design) -> Summary {
  rows = access.editable_questionnaires(designer)
  saved = error.found(tx.find_for_update<Summary>(rows, id))
  if saved.is_open {
    fail error.conflict("An open questionnaire can't change.", code: "already_open")
  }

  _ = Questionnaire(new)
  tx.must_change(
    "update {rows} set design = {json.AsText(new)}, title = {new.title} where id = {id}"
  )
  Summary { ..saved, title: new.title }
}
