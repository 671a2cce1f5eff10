# Survey Skip Checker

This is an HTTP service for surveys in which the next question depends on earlier answers. It's written in Stet, and keeps its data in Postgres.

A designer saves a questionnaire, and the service checks that every question can be reached, that every route ends, and how long an interview can take. Interviewers then record answers, and when they correct one, the service repairs the respondent's path. Analysts get counts that tell a skipped question from a refused one.

Start with the example. After it come [the routes](#routes), [the rules](#rules), [what an operator needs](#running-it-for-real), and [what's proved](#whats-proved) or [only tested](#whats-only-tested).

## An example
You need Stet, Postgres 14 or later, and curl 7.82 or later. This starts the server on a development database:

    export ADMIN_TOKEN=only-for-trying-it-out
    stet run

Run that `export` in a second terminal too, and go on there. The example assumes an empty database. Under each step are the parts of its last reply that matter.

**1. The admin adds three accounts,** and issues a token to each.

```sh
api() { curl -s -w '\n' -H "Authorization: Bearer $1" -X "$2" "127.0.0.1:${PORT:-8080}$3" ${4:+--json} ${4:+"$4"}; }
token_for() {
  id=$(api "$ADMIN_TOKEN" POST /accounts "{\"name\": \"$1\", \"role\": \"$2\"}" | tr -dc 0-9)
  api "$ADMIN_TOKEN" POST "/accounts/$id/token" | cut -d '"' -f 4
}
dee=$(token_for Dee designer); ivy=$(token_for Ivy interviewer); ana=$(token_for Ana analyst)
```

**2. Dee saves a draft, and checks it.** Only those who worked are asked where, and the last question quotes that answer.

```sh
api "$dee" POST /questionnaires '{"title": "Time use", "max_seconds": 40, "questions": [
  {"key": "worked", "text": "Did you work yesterday?", "seconds": 10, "next": "end",
   "choices": [{"key": "yes", "label": "Yes", "skip_to": "place"}, {"key": "no", "label": "No"}]},
  {"key": "place", "text": "Where?", "seconds": 15, "next": "hours", "if_refused": "end",
   "choices": [{"key": "home", "label": "at home"}, {"key": "office", "label": "at the office"}]},
  {"key": "hours", "text": "How long did you work {place}?", "seconds": 20, "next": "end",
   "choices": [{"key": "part", "label": "Under 6 hours"}, {"key": "full", "label": "Longer"}]}]}'
api "$dee" GET /questionnaires/1/check
```
```json
{"can_open": true, "is_overlong": true,
 "shortest": {"seconds": 10, "questions": ["worked"]},
 "longest": {"seconds": 45, "questions": ["worked", "place", "hours"]}}
```

**3. Dee opens it.** Its longest route is over her 40 seconds, but that doesn't prevent opening.

```sh
api "$dee" POST /questionnaires/1/open
```
```json
{"id": 1, "is_open": true}
```

**4. Ivy starts an interview, and records two answers.** Each reply has the next question to read out.

```sh
api "$ivy" POST /interviews '{"questionnaire_id": 1, "respondent": "case 17"}'
api "$ivy" PUT /interviews/1/answers/worked '{"choice": "yes"}'
api "$ivy" PUT /interviews/1/answers/place '{"choice": "home"}'
```
```json
{"is_finished": false, "next": {"question": "hours", "text": "How long did you work at home?"}}
```

**5. The respondent refuses that question, and then says that they didn't work after all.** Ivy corrects the first answer. The other two are kept, but they're now stranded.

```sh
api "$ivy" PUT /interviews/1/answers/hours '{"refused": true}'
api "$ivy" PUT /interviews/1/answers/worked '{"choice": "no"}'
```
```json
{"is_finished": true,
 "answers": [{"question": "worked", "choice": "no"}],
 "stranded": [{"question": "place", "choice": "home"}, {"question": "hours", "refused": true}]}
```

**6. Ana gets the counts.** Both stranded answers count as skips, even the one that was a refusal.

```sh
api "$ana" GET /questionnaires/1/counts
```
```json
{"interviews": 1, "finished": 1, "questions": [
  {"question": "worked", "answered": 1, "refused": 0, "skipped": 0, "choices": {"yes": 0, "no": 1}},
  {"question": "place", "answered": 0, "refused": 0, "skipped": 1},
  {"question": "hours", "answered": 0, "refused": 0, "skipped": 1}]}
```

## Routes
| Route | Who | What it does |
|-|-|-|
| `POST /accounts` | admin | Adds a `designer`, an `interviewer`, an `analyst` or an `admin` |
| `POST /accounts/:id/token` | admin | Issues a bearer token, and ends the account's last one. Account 1 has only `ADMIN_TOKEN`, and gives 409 `token_is_a_setting` |
| `POST /questionnaires` | designer | Saves a draft |
| `PUT /questionnaires/:id` | designer | Replaces a draft, or gives 409 `already_open` |
| `GET /questionnaires`, `GET /questionnaires/:id` | any role | Lists or shows them. Only designers see drafts |
| `GET /questionnaires/:id/check` | any role | Reports on its routes |
| `POST /questionnaires/:id/open` | designer | Opens it for good, or gives 409 `unsound` |
| `POST /interviews` | interviewer | Starts an interview, or gives 409 if the respondent has one |
| `GET /interviews`, `GET /interviews/:id` | interviewer | Lists or shows their own. The list can be filtered by `questionnaire_id` and `respondent` |
| `PUT /interviews/:id/answers/:question` | interviewer | Answers the next question or corrects an earlier one, or gives 409 `not_on_path` |
| `GET /questionnaires/:id/counts` | analyst | Counts each question's outcomes |
| `GET /healthz` | anyone | Says whether this copy is serving, without asking the database |

A list takes a `limit` of 1 to 100, and `after` with the last page's `next`, or empty for the first page. On every route but `/healthz`, an unknown query parameter gets 400, with its name in `field`. So does a filter or a `version` that's empty or sent twice. A field with no value is left out of a reply.

A write that's sent again within a day with the same `Idempotency-Key` header gets its first reply, and isn't done twice. Issuing a token is the exception. A different request with that key gets 409 `key_reused`.

## Rules
[NOTES.md](NOTES.md) has the finer points, and the limits on sizes.

### Designs
An interview starts at the first question. After each one, it goes to the choice's `skip_to`, or on a refusal to `if_refused`, and otherwise to `next`. Each of those is a question's key, or `end`. A draft gets 400 if it uses a key twice or names a question that isn't there. It may have loops and other flaws until it's opened.

`{key}` in a question's text quotes the label that was chosen for that question. If it was refused, the quote reads its `refused_label`, or "(refused)" if it has none.

A question with `"required": true` can't be refused, and only such a question has that field when it's an interview's `next`. A refusal gets 400 `answer_required`, even as a correction or off the path. The question can still be skipped, passed over or corrected to another choice.

Any question but the first may have an `ask_if`:

    "ask_if": {"all": [{"question": "worked", "choices": ["yes"], "refused": true}], "otherwise": "mode"}

It has either `all` or `any`, with 1 to 10 conditions on other questions, each of which lists at least one response. A condition holds if its question has a counted answer earlier on the path that's among `choices`, or is a refusal and `refused` is true. When the `ask_if` fails, the question is *passed over*: it isn't asked, can't be answered, and takes no time. The path goes on to `otherwise`, or without one to that question's `next`.

A *link* is a `next`, a `skip_to`, an `if_refused` or an `otherwise`. A condition is *in play* at the question that has it, and at each one strictly between the one it names and that one, along any chain of links. Each one in play doubles the work of a check. So a draft with no loop gets 400 `too_many_conditions` if over ten are in play at a question.

### Versions
The replies to saving, replacing, showing and checking a questionnaire have its `version`, which changes just when the design does. Send it as `?version=` when you replace or open one, and you'll get 409 `draft_changed` if the design is no longer the one that you saw. That comes before `unsound`, but after `already_open`. Without a version, the request acts on whichever design is there.

### The check
A check has `can_open`, the `unreachable` questions, an `endless_route` if there is one, and the `unsafe_quotes`. The first ten of those have a `bypass`, which is a route that misses the quoted question. If every route ends, it also has the `shortest` and `longest`, and `is_overlong` says whether the longest is over `max_seconds`.

A route is one that some responses really give, so a question that's always passed over is unreachable. But loops are judged by links alone, whatever the conditions, and with a loop so is the rest of the check.

`misplaced_conditions` lists each condition that can never hold because no chain of links leads from the question that it names to its own, as in `{"question": "tired", "names": "cared"}`. These don't prevent opening.

### Interviews
A respondent's code is compared exactly. **Capitals and look-alike letters make different respondents,** so `case 17` and `Case 17` start two interviews, and neither can be taken out of the counts. A new code can have ordinary spaces inside it, one at a time. Any other space, control character or invisible one gets 400.

An interview has the `next` question, or `is_finished`, and four lists of answers:
- `answers` are on the path, and only they count.
- `waiting` ones lie beyond a question that a correction has opened up. They return without being asked again if the path comes to them.
- `outdated` ones are at `next` or beyond it, and are asked again if the path comes to them.
- `stranded` ones wouldn't be asked, whatever the responses from `next` on. They return if another correction restores their branch, unless they're outdated.

An answer or a refusal is outdated while any question that it quotes has a different response from when it was given. It can be replaced, even by the same choice, only when its question is `next`. If the quoted answers are corrected back before then, it returns without being asked again.

### Counts
For each question, every interview is in one of four groups, whether or not it's finished. It's `answered` (split up in `choices`) or `refused` if it has a counted answer there. Otherwise it's `pending` if some responses may still have the question asked, given the answers that count, and `skipped` if none can.

## Running it for real
`stet release` builds the program in out/. It needs `DATABASE_URL`, and a secret `ADMIN_TOKEN` of 16 bytes or more. It listens on `HOST` (127.0.0.1) and `PORT` (8080). Set `HOSTS` to any names that it's called by. Several copies can share a database.

**The slowest check can hold up other requests,** which may then get 503. A design with 960 questions in sections of ten conditions is checked in under 0.1 s. But one with ten in play at 1,000 questions, each with 46 different skips, takes 10 to 20 s to check. It takes 2 to 3 s to open, to count, or to show an interview that has answers off its path.

**Long interviews need disk,** because an `Idempotency-Key` keeps its whole reply for a day, and that lists all the interview's answers. On a survey of 300 questions, 24,000 answers kept 211 MB that way.

## Upgrading
Stop every older copy, and then start the new build, which updates the database by itself. An older copy that's left running may ignore `ask_if`, `required` or `?version=`, or be unable to save an answer. A build with no `required` can't start again afterward.

An upgrade changes no path and no count, and every questionnaire has a `version` at once. A request from before it that's repeated with its `Idempotency-Key` gets its first reply, without any newer fields.

Saved answers are only rewritten if the old build has no `outdated` list. They then count as given for the quoted responses as they stand, even if one had already been corrected, and later corrections outdate them like any others. **Before that upgrade, run `vacuum analyze questionnaire, interview, answer`.** For 2 million answers, it used 24 GB of temporary files and over a minute without that, and 0.1 GB and half a minute with it.

## After a restore
A restored database would give out the numbers of what was lost again, so an answer from a screen that's still open could go to another respondent. It also has tokens that were ended after the backup. So take these steps **every time** that it goes back to an earlier state, whether from a dump, a snapshot or a standby that was behind.

1. Stop every copy of the server, and then restore the backup.
2. Before any copy starts, check that the database's clock is right, and run this in `psql "$DATABASE_URL"`. It's safe to run it twice.

```sql
begin;
update account set token_hash = null;
select setval(ids, greatest(nextval(ids), (extract(epoch from now()) * 100000)::bigint))
from unnest('{account_id_seq, questionnaire_id_seq, interview_id_seq}'::regclass[]) as ids;
commit;
```

3. Start the server. With `ADMIN_TOKEN`, issue a new token by `POST /accounts/:id/token` to each account that should still have one. The table `account` has each one's `id`, `name` and `role`.
4. Have everyone reload what's on their screen.

After that, no interview's, questionnaire's or account's number is given out twice, and a lost one's gets 404. No token that was issued before works, but `ADMIN_TOKEN` does. The limits are these:
- **The server can't tell that it has been restored.** If a copy serves before step 2, old tokens work and numbers are given out again, and the steps don't undo that.
- **The numbers go on from the clock,** since the backup can't know how far they had got. So they have 15 digits from then on, and a client needs more than 32 bits for one. They could repeat if the clock is behind what it was at an earlier restore, or if over 100,000 a second were given out since then, on average.
- **Whatever was saved after the backup is lost,** including accounts, answers and corrections. A questionnaire that was opened since is a draft again, with the design that it had then. A write from after the backup that's sent again with its `Idempotency-Key` is done again.
- **`ADMIN_TOKEN` is a setting,** which no restore or step changes. If you restore the settings too, check that it's the latest one.

## What's proved
The proofs hold for every design, and every route through it. src/design.stet and src/design_rules.stet define their terms. The numbers are those of the rules in NOTES.md.

- **Drafts.** A draft is saved only if no key is used twice, its braces are paired, each rule and quote names a question, and each `ask_if` has the right form. The test for those flaws finds none in a design that has none. The conditions in play are found exactly, but refusing a draft that has too many is only tested.
- **Opening (1).** A questionnaire opens only if, in the design that was read in the same transaction, every question is reachable, every route ends, and every route to a question passes through each one that it quotes. Such a draft is never turned down as `unsound`. Only one function can get rows that may be opened. Any other's write is checked at run time, and fails if it opens one.
- **Versions (12).** A request that names a version replaces or opens a questionnaire only after it has read a saved design with that version, in the same transaction. A check's `version` is that of the design that it checked. That the row which was read is the one that's written, and that different designs have different versions, are only tested.
- **The check (1, 3, 11).** `can_open` is true for exactly the designs that may open. The check lists all the unreachable questions, unsafe quotes and misplaced conditions, and no others. It has an `endless_route` just when there's a loop, and every route that it shows is real. With no loop, every route's time is between the shortest and the longest, whose times are right, and `is_overlong` says whether any is over the limit.
- **Paths (3, 4).** An interview's `answers` follow the design's rules and conditions, from the first question to `next` or the end. Each `ask_if` on the way holds on the answers before it. A finished interview took one of the routes that the check has timed.
- **Corrections (5).** A correction changes no other answer, nor the quoted responses that another was given for. An answer to a question off the path is refused. In a design that could open, the four lists show each kept answer once, in the list that the rules above give.
- **Outdated answers (4, 5).** An answer is recorded with the responses that its question quotes, and is among the `answers` only while those are unchanged. `next` has a kept answer only if that's outdated. Saving those responses is only tested.
- **Quotes (2).** The next question has its own words and choices, with each quote replaced by the label of the answer as it now stands. In a design that could open, each question that it quotes is among the `answers`.
- **Required questions (9).** A request to refuse one fails, and writes nothing, though its 400 is only tested. `next` has `required` just when its question is required. That no such refusal is shown or counted is checked on every call: if the database held one, the request would panic.
- **Counts (5, 6, 8).** If the database's totals are right, so is each count, and the four groups add up to the number of interviews. The totals themselves are only tested, including that they leave out stranded, waiting and outdated answers.
- **Replies.** A request to check, count, show an interview or take an answer gets just the results above, worked out from all the rows that it loaded. In a design that could open, an accepted answer is among the reply's `answers`, as it was sent.
- **Writes.** Only the functions listed in src/main.stet write to the database, apart from the library's own writes, such as migrations.

The proofs don't see what a SQL statement does, or how JSON is read and written. They don't say that a good request succeeds, and they don't rule out a panic or a request that runs out of time.

## What the database checks
These are checked at run time, whichever program writes, and aren't proved. src/database.stet says which SQL is in force.
- An interview is on an open questionnaire, and its saved path is the one that the design makes of its answers, as far as the first that's outdated (4, 5, 6). That uses none of the server's code, and relies on an open design having no loop. An interview that's older than this check is checked at its next change, and `update interview set next_question = next_question` checks them all.
- No answer is a refusal of a required question (9).
- An answer is only added or changed while it's on the path, or replaced when it's asked again. It's never moved or deleted, and while it counts, what it was given for can't change (5).
- A respondent has one interview for a questionnaire. It's never deleted, and keeps its interviewer, questionnaire and respondent (6).
- A questionnaire starts as a draft, and a statement can't both write a design and open it. An open one is never changed or deleted (7).
- An account's role never changes.

## What's only tested
`stet prove --thorough` checks the proofs, and `stet test --thorough --scripts` runs the tests. The scripts need `--thorough`, since the largest check runs out of CPU time without it. They also need Python, `curl`, `psql`, `pg_dump` and `pg_restore`.

- **The SQL, the JSON, and that good requests succeed.** A separate model is compared with the whole server, on four surveys and on random designs: the check, opening, and the interview and counts after each answer or correction. Tests also cover the order of the check's lists, that they have no repeats, and which route it gives in a tie.
- **Who may see what.** One test finds each route by itself, and tries it as each role. Others check that no reply to an outsider depends on a draft, or on who another interviewer's respondent is, apart from the 409 for a second interview. No route serves a token that ended while its request was arriving.
- **Input.** Tests cover the limits on sizes, which codes and names are refused, and that no route ignores a query parameter (10). No generated request panics or gets a 500.
- **Versions.** A version changes just when the design does, through random replacements and openings.
- **Failures and upgrades.** Tests race requests, lose replies, take the database away, restart the server, and start it on older builds' rows.
- **The built program.** The scripts in test/ run the largest designs, and a busy survey on two copies. They also run this page's example, and its SQL after real restores (13), just as they're written here.
