// The routes that save, show, check and open questionnaires.
import error
import format
import json { Json }
import sql { Row }
import server/db { Db, Page, Tx }
import server/http { Created }
import server/owned
import server/row
import server/row_ids { Id }
import server/verbs { Verbs }
import ./access { AnyRole, Designer, Questionnaires }
import ./design { Design }
import ./design_rules
import ./in_play
import ./inspection
import ./long_work
import ./ordering
import ./questionnaire { Questionnaire }
import ./report { Report }
import ./saved_designs { DesignRow, load_and_allow_pauses }

pub fn add_routes(edit router: http.Router<access.Bearer>) {
  router.read("GET /questionnaires", list)
  router.read("GET /questionnaires/:id", show)
  router.query("GET /questionnaires/:id/check", check_routes)
  router.change("POST /questionnaires/:id/open", open)
  router.with(http.Options { max_body: 2_000_000 }, group => {
    group.change("POST /questionnaires", add)
    group.change("PUT /questionnaires/:id", replace_draft)
  })
}

// A questionnaire's row, without its design. A list and opening reply with it just as it's read.
data SummaryRow is Json, Row { id: Id<Questionnaires>, title: Text, is_open: Bool }

data SaveReply is Json { id: Id<Questionnaires>, title: Text, is_open: Bool, version: Text }
data ShowReply is Json { id: Int, is_open: Bool, version: Text, design: Design }
data CheckReply is Json { version: Text, report: format.Flat<Report> }

// The version that the designer last saw, if they say.
type Version = Text where not it.is_empty(), "can't be empty"
data VersionQuery { version: Version? = none }
VersionQuery is http.Query { null_is_none = false }

fn list(user: AnyRole, paging: owned.Wanted<100>) -> Page<SummaryRow> {
  db.page<SummaryRow>(access.visible_questionnaires(user), "id", paging.page())
}

fn show(user: AnyRole, id: Int) -> ShowReply {
  saved = error.found(
    db.one<DesignRow>("select * from {access.visible_questionnaires(user)} where id = {id}")
  )
  ShowReply {
    id,
    is_open: saved.is_open,
    version: saved.design.value.version(),
    design: take saved.design.value,
  }
}

// A draft may have loops, unreachable questions and unsafe quotes, but its keys have to make sense.
fn add(designer: Designer, edit tx: Tx, new: Design) -> Created<SaveReply> {
  claim if succeeds { new.makes_sense() }

  limit_conditions(Questionnaire(new))
  id = row.required(tx.execute_one<Id<Questionnaires>>("""
    insert into {access.editable_questionnaires(designer)} (design, title)
    values ({json.AsText(new)}, {new.title}) returning id
    """))
  Created(save_reply(id, new))
}

fn replace_draft(
  designer: Designer,
  edit tx: Tx,
  id: Int,
  query: VersionQuery,
  new: Design,
) -> SaveReply {
  claim if succeeds { new.makes_sense() }
  claim before Db.write {
    if query.version is some(named) {
      any saved_designs.find(id: loaded) returned found {
        loaded == id and found.version() == named
      }
    }
  }

  rows = access.editable_questionnaires(designer)
  locked = error.found(tx.find_for_update<SummaryRow>(rows, id))
  if locked.is_open {
    fail error.conflict("An open questionnaire can't change.", code: "already_open")
  }

  if query.version is some(named) {
    confirm_version(saved_designs.find(edit tx, rows.read_only(), id), named)
  }

  limit_conditions(Questionnaire(new))
  tx.must_change(
    "update {rows} set design = {json.AsText(new)}, title = {new.title} where id = {id}"
  )
  save_reply(locked.id, new)
}

fn save_reply(id: Id<Questionnaires>, draft: Design) -> SaveReply {
  SaveReply { id, title: draft.title, is_open: false, version: draft.version() }
}

fn confirm_version(design: Design, named: Str) {
  claim succeeds == (design.version() == named)

  if design.version() != named {
    fail error.conflict("Its design isn't at that version.", code: "draft_changed")
  }
}

// Each condition in play doubles the work of a check, unless a loop has it go by links alone.
fn limit_conditions(draft: Questionnaire) {
  _ = in_play.find(draft.flow) catch in_play.TooMany { question } {
    if ordering.sort(draft.flow) is :loops(_) { return }

    // A key is only a-z, 0-9 and _, so it's safe in a message.
    reason = error.any_text("over ten conditions are in play at {draft.key_of(question)}")
    fail error.with_field(
      error.bad_request(reason, code: "too_many_conditions"),
      "questions[{question}]",
    )
  }
}

fn check_routes(user: AnyRole, edit tx: Tx, id: Int) -> CheckReply {
  claim if succeeds {
    any load_and_allow_pauses(id: loaded) returned found {
      loaded == id
        and (any report.of(checked) returned made {
          checked == found and made == result.report.value
        })
        and found.design.version() == result.version
    }
  }

  questionnaire = load_and_allow_pauses(edit tx, access.visible_questionnaires(user), id)
  CheckReply {
    version: questionnaire.design.version(),
    report: format.Flat(report.of(questionnaire)),
  }
}

// The row is locked first, so the design that opens is the one that was inspected. src/main.stet
// claims that it's sound, for this route and any other.
fn open(designer: Designer, edit tx: Tx, id: Int, query: VersionQuery) -> SummaryRow {
  claim before Db.write {
    if query.version is some(named) {
      any saved_designs.find(id: loaded) returned found {
        loaded == id and found.version() == named
      }
    }
  }

  claim if succeeds and query.version is some(named) {
    any saved_designs.find(id: loaded) returned found { loaded == id and found.version() == named }
  }

  // A sound draft isn't turned away.
  claim after Questionnaire.new(_) returned draft {
    if design_rules.is_sound(draft.design) { mark_open called }
  }

  rows = access.editable_questionnaires(designer)
  locked = error.found(tx.find_for_update<SummaryRow>(rows, id))

  // A design can have 2 MB, so it's only read if it's needed.
  if locked.is_open and query.version is none { return locked }
  design = saved_designs.find(edit tx, rows.read_only(), id)
  if query.version is some(named) { confirm_version(design, named) }
  if locked.is_open { return locked }

  long_work.allow_pauses(edit tx, design)
  draft = Questionnaire(design)
  proof design_rules.soundness_agrees(draft)
  if not inspection.inspect(draft.flow).can_open() {
    fail error.conflict(
      "It has an unreachable question, an endless route or an unsafe quote. Its check says where.",
      code: "unsound",
    )
  }

  mark_open(designer, edit tx, id)
  SummaryRow { ..locked, is_open: true }
}

fn mark_open(designer: Designer, edit tx: Tx, id: Int) {
  tx.must_change(
    "update {access.openable_questionnaires(designer)} set is_open = true where id = {id}"
  )
}
