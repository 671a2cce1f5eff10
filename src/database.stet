// The tables, and the rules that the database checks by itself.
import sql
import server/db
import server/db_rules
import server/idempotency_sql

pub type Migrations {}

// ## The database's own check of each interview
// The counts rest on `is_counted` and `next_question`, so at each commit `check_path` works them
// out again. It isn't one of db_rules, which would make all interviews take turns, since it reads
// two tables by different keys.
//
// A migration can't be edited, so each change to `check_path` is a new file that replaces it whole.
// When you add one, give it the "in force" name, and move the last to the history.

// In force: `check_path` itself.
const check_path_in_force: Sql = embed "migrations/5_check_path_in_force.sql"

// In force: the triggers that call it, and `needs_path_check`. This file's `check_path` is history.
const path_rule: Sql = embed "migrations/1_path_rule.sql"

// In force: `quoted_responses`, which it calls. The rest adds a column, and fills it in.
const given_for: Sql = embed "migrations/2_given_for.sql"

// In force: `walk_path` and `ask_if_holds`, which it calls. This file's `check_path` is history.
const ask_if_rule: Sql = embed "migrations/4_ask_if_rule.sql"

// History: nothing here is in force.
const outdated_rule: Sql = embed "migrations/3_outdated_rule.sql"

// ## The migrations

// At startup the server runs any of these that it hasn't run before. To change a table, add a step
// at the end, and never edit one that has run.
pub Migrations is db.Schema {
  steps = [
    db.app_id("bbd06e168fa4ad52"),
    idempotency_sql.create_table,
    db.step(
      "create_account",
      """
        create table account (
          id bigserial primary key,
          name text not null,
          role text not null check (role in ('interviewer', 'analyst', 'designer', 'admin')),
          token_hash bytea unique);
        insert into account (name, role) values ('admin', 'admin')
        """,
    ),
    db.step(
      "create_questionnaire",
      """
        create table questionnaire (
          id bigserial primary key,
          design jsonb not null,
          title text not null,
          is_open boolean not null default false)
        """,
    ),
    db_rules.on_update("open_questionnaire_is_final", "questionnaire", "not old.is_open"),
    // `next_question` is null once the interview is finished.
    db.step(
      "create_interview",
      """
        create table interview (
          id bigserial primary key,
          interviewer_id bigint not null references account,
          questionnaire_id bigint not null references questionnaire,
          respondent text not null,
          next_question text,
          constraint interviewed_once unique (questionnaire_id, respondent));
        create index interview_by_interviewer on interview (interviewer_id, id)
        """,
    ),
    // `choice` is null for a refusal. An answer `is_counted` while it's on its interview's path.
    db.step(
      "create_answer",
      """
        create table answer (
          interview_id bigint not null references interview,
          question text not null,
          choice text,
          is_counted boolean not null,
          primary key (interview_id, question))
        """,
    ),
    db_rules.on_delete("answer_is_kept", "answer", "false"),
    db.step("path_follows_answers", path_rule).ignorable(),
    // With these, each answer was on the path when it was given, and so was checked there.
    db_rules.on_insert("answer_is_given_on_path", "answer", "new.is_counted").ignorable(),
    // History: "answer_is_corrected_or_asked_again" has taken this one's place.
    db_rules.on_update(
      "answer_changes_on_path",
      "answer",
      """
        new.interview_id = old.interview_id and new.question = old.question
          and (new.choice is not distinct from old.choice or (old.is_counted and new.is_counted))
        """,
    ).ignorable(),
    db_rules.on_update(
      "interview_keeps_its_identity",
      "interview",
      """
        new.id = old.id and new.interviewer_id = old.interviewer_id
          and new.questionnaire_id = old.questionnaire_id and new.respondent = old.respondent
        """,
    ).ignorable(),
    db_rules.on_delete("interview_is_kept", "interview", "false").ignorable(),
    db_rules.on_delete("open_questionnaire_is_kept", "questionnaire", "not old.is_open")
      .ignorable(),
    db_rules.on_update("role_is_final", "account", "new.role = old.role").ignorable(),
    // So no statement that writes a design can also open it, without an inspection.
    db_rules.on_insert("questionnaire_starts_as_draft", "questionnaire", "not new.is_open")
      .ignorable(),
    db_rules.on_update(
      "opening_keeps_design",
      "questionnaire",
      "not new.is_open or new.design = old.design",
    ).ignorable(),
    // A stored token for the first admin would outlast a change of ADMIN_TOKEN.
    db.step(
      "first_admin_has_no_stored_token",
      """
        update account set token_hash = null where id = 1;
        alter table account add constraint first_admin_has_no_stored_token
          check (id <> 1 or token_hash is null)
        """,
    ).ignorable(),
    // An older build doesn't say what an answer was given for, so it can't save one.
    db.step("add_answer_given_for", given_for).block_rollback(),
    db.step("path_stops_at_outdated_answer", outdated_rule),
    // An answer that counts may be corrected, for the same quoted responses. Any other can only be
    // replaced by one that counts, and that's given for different ones.
    db_rules.on_update(
      "answer_is_corrected_or_asked_again",
      "answer",
      """
        new.interview_id = old.interview_id and new.question = old.question and case
          when new.given_for <> old.given_for then not old.is_counted and new.is_counted
          when new.choice is distinct from old.choice then old.is_counted and new.is_counted
          else true
        end
        """,
    ),
    db_rules.drop("answer_changes_on_path"),
    // An older build would check, open and count a design as if it had no `ask_if`.
    db.step("path_follows_ask_if", ask_if_rule).block_rollback(),
    // An older build would check, open and count a design as if any question could be refused.
    db.step("required_is_never_refused", check_path_in_force).block_rollback(),
  ]
}
