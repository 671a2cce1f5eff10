// Who is calling, and which rows they may reach. A statement takes each table from one of these
// functions, and the library adds the owner's condition, so a handler can't forget it.

import error
import json { Json }
import keys
import sql { Row }
import server/auth
import server/db { Tx }
import server/http { SignedIn, Staff }
import server/row_ids
import server/tables
import server/verbs
import ./parameters

// ## Callers

// The library knows a role by its position, and takes the last for its staff.
pub type Role = interviewer | analyst | designer | admin
pub Role is Json
pub Role is Row

// The first migration adds this account, whose only token is ADMIN_TOKEN.
pub const admin_id = 1

data TokenOwner is Row { id: Int, role: Role }

// Who signed in, and by which stored token. ADMIN_TOKEN has no hash.
pub type Bearer { account: Text, token_hash: [u8; 32]? }

// The admin's token is a setting. Every other is stored, as its hash.
pub fn sign_in(request: http.SignInRequest, admin_token: keys.Key) -> auth.SignIn<Bearer> {
  proof = auth.verify_key("ADMIN_TOKEN", request.bearer(), admin_token) catch e {
    return auth.key_unavailable(e)
  }

  if proof is not none {
    return auth.by_proof_lookup_with_id(
      proof,
      _ => :found(Bearer { account: "{admin_id}", token_hash: none }, Int(Role.admin)),
      bearer => bearer.account,
    )
  }

  auth.by_hash_with_id(
    request.bearer(),
    hash => {
      owner = Accounts.whole().find_by_token<TokenOwner>("token_hash", hash) else return :unknown
      :found(Bearer { account: "{owner.id}", token_hash: hash }, Int(owner.role))
    },
    bearer => bearer.account,
  )
}

// `sign_in` runs before the body has arrived, so each caller's token is looked up again in the
// request's own transaction.
fn confirm_token(user: SignedIn<Bearer>, edit tx: Tx) {
  hash = user.id.token_hash else return
  if tx.one<Int>("select id from {Accounts.readable(user.owner())} where token_hash = {hash}")
      is none {
    fail error.new(401, code: "token_ended")
  }
}

pub data Given { request: http.Request }

// Every caller goes through this, once its role is known to be right.
fn let_in(user: SignedIn<Bearer>, given: Given, edit tx: Tx) {
  confirm_token(user, edit tx)
  parameters.refuse_unknown(given.request)
}

// No role includes another. An account's role never changes, so `sign_in`'s word for it is enough.
fn has_role(user: SignedIn<Bearer>, role: Role) -> Bool { user.role == Int(role) }

fn all_but(role: Role) -> List<Str> {
  Role.all.filter(other => other != role).map(other => other.name)
}

pub check Designer {}

pub Designer is verbs.Caller<Bearer> {
  checks = all_but(:designer)
  fn admit(take by: SignedIn<Bearer>, given: Given, edit tx: Tx) -> Designer {
    if not has_role(by, :designer) { fail error.forbidden() }
    let_in(by, given, edit tx)
    Designer {}
  }
}

pub check Interviewer { me: auth.Owner }

pub Interviewer is verbs.Caller<Bearer> {
  checks = all_but(:interviewer)
  fn admit(take by: SignedIn<Bearer>, given: Given, edit tx: Tx) -> Interviewer {
    if not has_role(by, :interviewer) { fail error.forbidden() }
    let_in(by, given, edit tx)
    Interviewer { me: by.owner() }
  }
}

pub check Analyst {}

pub Analyst is verbs.Caller<Bearer> {
  checks = all_but(:analyst)
  fn admit(take by: SignedIn<Bearer>, given: Given, edit tx: Tx) -> Analyst {
    if not has_role(by, :analyst) { fail error.forbidden() }
    let_in(by, given, edit tx)
    Analyst {}
  }
}

pub check Admin { staff: Staff<Bearer> }

pub Admin is verbs.Caller<Bearer> {
  checks = all_but(:admin)
  fn admit(take by: Staff<Bearer>, given: Given, edit tx: Tx) -> Admin {
    let_in(http.caller_of_staff(by), given, edit tx)
    Admin { staff: by }
  }
}

pub check AnyRole { is_designer: Bool }

pub AnyRole is verbs.Caller<Bearer> {
  checks = []
  fn admit(take by: SignedIn<Bearer>, given: Given, edit tx: Tx) -> AnyRole {
    let_in(by, given, edit tx)
    AnyRole { is_designer: has_role(by, :designer) }
  }
}

// ## Tables

pub type Accounts {}

Accounts is tables.OfMember {
  name = "account"
  member_column = "id"
}

pub fn accounts(admin: Admin) -> sql.Writable<Accounts, sql.Everyone> {
  Accounts.whole().for_staff(admin.staff)
}

pub type Questionnaires {}
Questionnaires is tables.Shared { name = "questionnaire" }

pub Questionnaires is row_ids.Table {
  Key = Int
  fn column() -> row_ids.Column { Questionnaires.whole().ids_in("id") }
}

// Designers work as a team, so each may edit any draft. A write to these rows can't open one.
pub fn editable_questionnaires(_: Designer) -> sql.Writable<Questionnaires, sql.Everyone> {
  Questionnaires.rows().restrict_to("true", after_write: "not is_open")
}

// src/main.stet says which function may use these, and when.
pub fn openable_questionnaires(_: Designer) -> sql.Writable<Questionnaires, sql.Everyone> {
  Questionnaires.rows()
}

// Only designers see drafts.
pub fn visible_questionnaires(user: AnyRole) -> sql.Rows<Questionnaires> {
  if user.is_designer { Questionnaires.rows().read_only() } else { open_questionnaires() }
}

pub fn open_questionnaires() -> sql.Rows<Questionnaires> {
  Questionnaires.rows().where("is_open").read_only()
}

pub type Interviews {}

Interviews is tables.OfMember {
  name = "interview"
  member_column = "interviewer_id"
}

pub Interviews is row_ids.Table {
  Key = Int
  fn column() -> row_ids.Column { Interviews.whole().ids_in("id") }
}

pub fn own_interviews(interviewer: Interviewer) -> sql.Writable<Interviews> {
  Interviews.writable(interviewer.me)
}

pub type Answers {}

Answers is tables.OfParent {
  Parent = Interviews
  name = "answer"
  parent_column = "interview_id"
}

pub fn own_answers(interviewer: Interviewer) -> sql.Writable<Answers, sql.Children> {
  Answers.under(Interviews.as_parents(interviewer.me)).writable()
}

// ## Counts
// An analyst gets totals over every interviewer's rows, and never the rows themselves.

data InterviewToCount is Row { id: Int, next_question: Text? }
data AnswerToCount is Row { interview_id: Int, question: Text, choice: Text? }

// `held` has the bit of each condition that's in play at `next_question`, and holds.
pub data StandingGroup is Row { next_question: Text?, held: Size, interviews: Size }
pub data AnswerGroup is Row { question: Text, choice: Text?, interviews: Size }

fn interviews_to_count(questionnaire_id: Int) -> sql.Rows<InterviewToCount> {
  Interviews.whole().any_owner_read<InterviewToCount>("questionnaire_id = {questionnaire_id}")
}

// A condition may list 500 choices and be in play at 1,000 questions, so `listed` is only the
// position of its responses in `lists`. A refusal is none.
pub data ConditionToCount { bit: Int, question: Text, listed: Size }
ConditionToCount is Json

pub data ConditionsToCount {
  in_play_at: Map<Text, List<ConditionToCount>>,
  lists: List<List<Text?>>,
}

pub fn standing_groups(
  _: Analyst,
  questionnaire_id: Int,
  conditions: ConditionsToCount,
) -> sql.Rows<StandingGroup> {
  interviews = interviews_to_count(questionnaire_id)
  if conditions.in_play_at.is_empty() {
    return """
      select next_question, 0::bigint as held, count(*) as interviews from {interviews}
      group by next_question
      """
  }

  // Each of these gets a select of its own, so that it's parsed once and not for each row.
  (in_play_at, lists) = (json.AsText(conditions.in_play_at), json.AsText(conditions.lists))
  """
    select next_question, held, count(*) as interviews from (
      select next_question, coalesce(sum(in_play.bit) filter (
        where counted.question is not null
          and (select {lists}::jsonb) -> listed @> jsonb_build_array(counted.choice)), 0) as held
      from (select * from {interviews}) as standing
      left join jsonb_to_recordset((select {in_play_at}::jsonb) -> next_question)
        as in_play ("bit" int, question text, listed int) on true
      left join (select * from {counted_answers()}) as counted
        on counted.interview_id = standing.id and counted.question = in_play.question
      group by standing.id, next_question) as situations
    group by next_question, held
    """
}

// This is the only way to count answers, and it leaves out those that are off their path.
fn counted_answers() -> sql.Rows<AnswerToCount> {
  Answers.whole(Interviews.whole()).any_owner_read<AnswerToCount>("is_counted")
}

pub fn answer_groups(_: Analyst, questionnaire_id: Int) -> sql.Rows<AnswerGroup> {
  """
    select question, choice, count(*) as interviews from {counted_answers()}
    where interview_id in (select id from {interviews_to_count(questionnaire_id)})
    group by question, choice
    """
}
