# Survey Skip Checker

This is an HTTP service for surveys in which the next question depends on earlier answers. It's written in Stet, and keeps its data in Postgres.

A designer saves a questionnaire, and the service checks that every question can be reached, that every route ends, and how long an interview can take. Interviewers then record answers, and when they correct one, the service repairs the respondent's path. Analysts get counts that tell a skipped question from a refused one.

Start with the example. After it come [the routes](#routes), [the rules](#rules), [what an operator needs](#running-it-for-real), and [what's proved](#whats-proved) or [only tested](#whats-only-tested).

## An example
You need Stet, Postgres 14 or later, and curl 7.82 or later. This starts the server on a development database:

    export ADMIN_TOKEN=only-for-trying-it-out
    stet run

Run that `export` in a second terminal too, and go on there. The example assumes an empty database. Under each step are the parts of its last reply that matter.

**1. The admin adds three accounts,** and issues a token to each.

```sh
api() { curl -s -w '\n' -H "Authorization: Bearer $1" -X "$2" "127.0.0.1:${PORT:-8080}$3" ${4:+--json} ${4:+"$4"}; }
token_for() {
  id=$(api "$ADMIN_TOKEN" POST /accounts "{\"name\": \"$1\", \"role\": \"$2\"}" | tr -dc 0-9)
  api "$ADMIN_TOKEN" POST "/accounts/$id/token" | cut -d '"' -f 4
}
dee=$(token_for Dee designer); ivy=$(token_for Ivy interviewer); ana=$(token_for Ana analyst)
```

**2. Dee saves a draft, and checks it.** Only those who worked are asked where, and the last question quotes that answer.

```sh
api "$dee" POST /questionnaires '{"title": "Time use", "max_seconds": 40, "questions": [
  {"key": "worked", "text": "Did you work yesterday?", "seconds": 10, "next": "end",
   "choices": [{"key": "yes", "label": "Yes", "skip_to": "place"}, {"key": "no", "label": "No"}]},
  {"key": "place", "text": "Where?", "seconds": 15, "next": "hours", "if_refused": "end",
   "choices": [{"key": "home", "label": "at home"}, {"key": "office", "label": "at the office"}]},
  {"key": "hours", "text": "How long did you work {place}?", "seconds": 20, "next": "end",
   "choices": [{"key": "part", "label": "Under 6 hours"}, {"key": "full", "label": "Longer"}]}]}'
api "$dee" GET /questionnaires/1/check
```
```json
{"can_open": true, "is_overlong": true,
 "shortest": {"seconds": 10, "questions": ["worked"]},
 "longest": {"seconds": 45, "questions": ["worked", "place", "hours"]}}
```

**3. Dee opens it.** Its longest route is over her 40 seconds, but that doesn't prevent opening.

```sh
api "$dee" POST /questionnaires/1/open
```
```json
{"id": 1, "is_open": true}
```

**4. Ivy starts an interview, and records two answers.** Each reply has the next question to read out.

```sh
api "$ivy" POST /interviews '{"questionnaire_id": 1, "respondent": "case 17"}'
api "$ivy" PUT /interviews/1/answers/worked '{"choice": "yes"}'
api "$ivy" PUT /interviews/1/answers/place '{"choice": "home"}'
```
```json
{"is_finished": false, "next": {"question": "hours", "text": "How long did you work at home?"}}
```

**5. The respondent refuses that question, and then says that they didn't work after all.** Ivy corrects the first answer. The other two are kept, but they're now stranded.

```sh
api "$ivy" PUT /interviews/1/answers/hours '{"refused": true}'
api "$ivy" PUT /interviews/1/answers/worked '{"choice": "no"}'
```
```json
{"is_finished": true,
 "answers": [{"question": "worked", "choice": "no"}],
 "stranded": [{"question": "place", "choice": "home"}, {"question": "hours", "refused": true}]}
```

**6. Ana gets the counts.** Both stranded answers count as skips, even the one that was a refusal.

```sh
api "$ana" GET /questionnaires/1/counts
```
```json
{"interviews": 1, "finished": 1, "questions": [
  {"question": "worked", "answered": 1, "refused": 0, "skipped": 0, "choices": {"yes": 0, "no": 1}},
  {"question": "place", "answered": 0, "refused": 0, "skipped": 1},
  {"question": "hours", "answered": 0, "refused": 0, "skipped": 1}]}
```

## Routes
| Route | Who | What it does |
|-|-|-|
| `POST /accounts` | admin | Adds a `designer`, an `interviewer`, an `analyst` or an `admin`. Its `name` can't be just spaces, control characters or invisible ones |
| `POST /accounts/:id/token` | admin | Issues a bearer token, and ends the account's last one. Account 1 gives 409 `token_is_a_setting`, since its only token is `ADMIN_TOKEN` |
| `POST /questionnaires` | designer | Saves a draft, or gives 400, which may be `too_many_conditions` |
| `PUT /questionnaires/:id` | designer | Replaces a draft, or gives 409 `already_open`. With `?version=`, it may give 409 `draft_changed` |
| `GET /questionnaires`, `GET /questionnaires/:id` | any role | Lists or shows them. Only designers see drafts |
| `GET /questionnaires/:id/check` | any role | Reports on its routes |
| `POST /questionnaires/:id/open` | designer | Opens it for good, or gives 409 `unsound`. With `?version=`, it may give 409 `draft_changed` |
| `POST /interviews` | interviewer | Starts an interview, or gives 409 if the respondent has one |
| `GET /interviews`, `GET /interviews/:id` | interviewer | Lists or shows their own. Filter by `questionnaire_id` and `respondent` |
| `PUT /interviews/:id/answers/:question` | interviewer | Answers the next question or corrects an earlier one, or gives 409 `not_on_path`, or 400 `answer_required` |
| `GET /questionnaires/:id/counts` | analyst | Counts each question's outcomes |
| `GET /healthz` | anyone | Says whether this copy is serving. It doesn't ask the database |

A list takes `limit`, and `after` with the last page's `next`, or empty for the first page. On every route but `/healthz`, a query parameter that the route doesn't take gets 400, with its name in `field`, and changes nothing. So does an empty `respondent`, `questionnaire_id` or `version`. A write that's sent again within a day with the same `Idempotency-Key` header isn't done twice, apart from issuing a token. A field with no value is left out of a reply.

## Rules
**A questionnaire's `version`** is in the reply to saving, replacing, showing and checking it. It's a text of letters and digits, which changes whenever the design does, and at no other time. Send it as `?version=` when you replace or open one, to be sure that it's the design that you saw. If it isn't the present version, the request gets 409 `draft_changed` and changes nothing, even when opening one that's unsound or already open. Replacing an open one gets `already_open`, whatever the version. Without a version, the request acts on whichever design is there.

**A design** starts at its first question. After each one, the interview goes to the choice's `skip_to`, or on a refusal to `if_refused`, and otherwise to `next`. Each of those is a question's key, or `end`. `{key}` in a question's text quotes the label that was chosen for that question. If it was refused, the quote reads that question's `refused_label`, which has the limits of any label, or "(refused)" if it has none.

**Any question may have `"required": true`,** and then it can't be refused. With `false`, or without the field, it can. A refusal gets 400 `answer_required` and changes nothing, as a first answer or a correction, and whether or not the question is on the path. When it's an interview's `next`, that has `"required": true`, and otherwise has no such field. It can still be skipped, passed over or corrected to another choice. No route goes by its refusal, in the check, the counts or an interview's lists. So its `if_refused` is no link, a condition never holds by its refusal, and a question that only those lead to is unreachable.

**A question may have an `ask_if`,** unless it's the first:

    "ask_if": {"all": [{"question": "worked", "choices": ["yes"], "refused": true}], "otherwise": "mode"}

It has either `all` or `any`, with 1 to 10 conditions on other questions. One holds if its question has a counted answer earlier on the path, which is among `choices`, or is a refusal and `refused` is true. It has to list at least one response. When the `ask_if` fails, the question is passed over: it isn't asked, can't be answered, and takes no time. The path goes on to `otherwise`, or without one to that question's `next`.

A condition is *in play* at the question that has it, and at each one strictly between the one it names and that one, along any chain of links (`next`, `skip_to`, `if_refused` and `otherwise`). Those with the same question and responses count once. A draft with no loop gets 400 `too_many_conditions` if over ten are in play at a question, and the reply has its key and position. Each one in play doubles the work there.

**A check** has `can_open`, the `unreachable` questions, an `endless_route` if there is one, and the `unsafe_quotes`. The first ten of those have a `bypass`, which is a route that misses the quoted question. If every route ends, it also has the `shortest` and `longest`, and `is_overlong` if the longest is over `max_seconds`. Loops are judged by links alone, whatever the conditions, and with a loop so is the rest of the check. Otherwise a route is only one that some responses really give, so a question that's always passed over is unreachable.

It always has `misplaced_conditions` too. That has `{"question": "tired", "names": "cared"}` for each condition where no chain of links leads from the named question to its own, so it can never hold. Each pair appears once, in the order of the questions and then of their conditions. It goes by links alone, even with loops or unreachable questions, and doesn't prevent opening. A condition that can't hold for another reason isn't listed, such as one that needs a choice which ends the interview, or the refusal of a required question.

**A respondent's code** is compared exactly. **Capitals and look-alike letters make different respondents,** so `case 17`, `Case 17` and `case 17` with a Cyrillic `с` start three interviews, and none can be taken out of the counts. So does an accent that's encoded another way. A new code can have ordinary spaces inside it, one at a time. Any other space, control character or invisible one gets 400, wherever it is. A code that's already saved with one is still found, by exactly those characters.

**An interview** has the `next` question, or `is_finished`, and four lists of answers. `answers` are on the path, and only they count. `waiting` ones lie beyond a question that a correction has opened up, and return without being asked again if the path comes to them. `outdated` ones are at `next` or beyond it, and are asked again if the path comes to them. No responses from `next` on would have the `stranded` ones asked, given the answers that count, but they return if another correction restores their branch, unless they're outdated.

**An answer is outdated,** as is a refusal, while any question that its text quotes has a different response from the one that it had when the answer was given. Responses are compared by choice key, and a refusal is one more. An outdated answer is kept, but it's in no count and leads nowhere. It can be replaced, even by the same choice, only when its question is `next`. If the quoted answers are corrected back before then, it returns without being asked again.

**Counts** put each interview in one of four groups for each question: `answered` (split up in `choices`), `refused`, `pending` if some responses may still have it asked, given the answers that count, and `skipped` if none can.

## Running it for real
`stet release` builds the program in out/. It needs `DATABASE_URL`, and a secret `ADMIN_TOKEN` of 16 bytes or more. It listens on `HOST` (127.0.0.1) and `PORT` (8080). Set `HOSTS` to any names that it's called by. Several copies can share a database.

**The slowest check can hold up other requests,** which may then get 503. A design with 960 questions in sections of ten conditions is checked in under 0.1 s. But one with ten in play at 1,000 questions, each with 46 different skips, takes 10 to 20 s to check. It takes 2 to 3 s to open, to count, or to show an interview that has answers off its path.

**Long interviews need disk,** because an `Idempotency-Key` keeps its whole reply for a day, and that lists all the interview's answers. On a survey of 300 questions, 24,000 answers kept 211 MB that way.

## Upgrading
Stop every older copy, and then start the new build, which updates the database by itself. An older copy that's left running may ignore `ask_if`, `required` or `?version=`, or be unable to save an answer. A build with no `required` can't start again afterward.

An upgrade changes no path and no count, and every questionnaire has a `version` at once. A request from before it that's repeated with its `Idempotency-Key` gets its first reply, without any newer fields.

Saved answers are only rewritten if the old build has no `outdated` list. They then count as given for the quoted responses as they stand, even if one had already been corrected, and later corrections outdate them like any others. **Before that upgrade, run `vacuum analyze questionnaire, interview, answer`.** For 2 million answers, it used 24 GB of temporary files and over a minute without that, and 0.1 GB and half a minute with it.

## After a restore
A restored database would give out the numbers of what was lost again, so an answer from a screen that's still open could go to another respondent. It also has tokens that were ended after the backup. So take these steps **every time** that it goes back to an earlier state, whether from a dump, a snapshot or a standby that was behind.

1. Stop every copy of the server, and then restore the backup.
2. Before any copy starts, check that the database's clock is right, and run this in `psql "$DATABASE_URL"`. It's safe to run it twice.

```sql
begin;
update account set token_hash = null;
select setval(ids, greatest(nextval(ids), (extract(epoch from now()) * 100000)::bigint))
from unnest('{account_id_seq, questionnaire_id_seq, interview_id_seq}'::regclass[]) as ids;
commit;
```

3. Start the server. With `ADMIN_TOKEN`, issue a new token by `POST /accounts/:id/token` to each account that should still have one. The table `account` has each one's `id`, `name` and `role`.
4. Have everyone reload what's on their screen.

After that, no interview's, questionnaire's or account's number is given out twice, and a lost one's gets 404. No token that was issued before works, but `ADMIN_TOKEN` does. The limits are these:
- **The server can't tell that it has been restored.** If a copy serves before step 2, old tokens work and numbers are given out again, and the steps don't undo that.
- **The numbers go on from the clock,** since the backup can't know how far they had got. So they have 15 digits from then on, and a client needs more than 32 bits for one. They could repeat if the clock is behind what it was at an earlier restore, or if over 100,000 a second were given out since then, on average.
- **Whatever was saved after the backup is lost,** including accounts, answers and corrections. A questionnaire that was opened since is a draft again, with the design that it had then. A write from after the backup that's sent again with its `Idempotency-Key` is done again.
- **`ADMIN_TOKEN` is a setting,** which no restore or step changes. If you restore the settings too, check that it's the latest one.

## What's proved
The proofs hold for every design and every route through it, including those taken by refusing a question that isn't required. src/design.stet and src/design_rules.stet define their terms, in the designer's own keys, rules, conditions and seconds. The numbers are those of the rules in NOTES.md.

- **Drafts.** A draft is saved only if no key is used twice, its braces are paired, each rule and quote names a question, and each `ask_if` has the form above. The test for those flaws finds none in a design that has none. The conditions in play at each question are found exactly, and too many are found only where there are over ten. Refusing the draft for that is only tested.
- **Opening (1).** A questionnaire opens only if, in the design that was loaded in the same transaction, every question is reachable, every route ends, and every route to a question passes through each one that it quotes. A draft that meets those conditions is never turned down as `unsound`. Only one function can get rows that may be opened. Any other's write is checked at run time, and fails if it leaves a questionnaire open.
- **Versions (12).** A request that names a version replaces or opens a questionnaire only after it has read a saved design with that version, in the same transaction. A check's `version` is that of the design that it checked. That the row which was read is the one that's written, and that different designs have different versions, are only tested. A version is a SHA-256 hash.
- **The check (1, 3).** A route here is one that some responses give, or with a loop, any chain of links. `can_open` is true for exactly the designs that meet the conditions for opening. The check lists all the unreachable questions and unsafe quotes, and no others, and each `bypass` is a real route. It has an `endless_route` just when there's a loop, and that's a real route too. With no loop, the shortest and longest routes can both be taken, in the times given, every other route's time is between them, and `is_overlong` says whether any is over the limit.
- **Misplaced conditions (11).** The check lists a question and another that it names just when the first has a condition on the second, and no chain of links leads from the second to the first. The list's order, and that it has no repeats, are only tested.
- **Paths (3, 4).** An interview's `answers` start at the first question. Each leads by the design's rules and conditions to the one after it, and the last to `next` or the end. If one of those questions, or `next`, has an `ask_if`, it holds on the `answers` before it. A finished interview took one of the routes that the check has timed.
- **Corrections (5).** A correction changes no other answer, nor the quoted responses that another was given for. An answer to a question off the path is refused. In a design that could open, `answers`, `waiting`, `outdated` and `stranded` together show each kept answer once, with its choice or refusal. One that's off the path is `stranded` just when no responses from `next` on would have it asked, given the answers that count. Otherwise it's in `outdated` if it's outdated, and in `waiting` if not.
- **Outdated answers (4, 5).** An answer is recorded with the responses that its question quotes at that moment. It's among the `answers` only while those are unchanged, and `next` has a kept answer only if that's outdated. Saving those responses with the answer, and the upgrade, are only tested.
- **Quotes (2).** The next question has its own words and choices, with each quote replaced by the label of the answer as it now stands. For a refusal, that's the quoted question's `refused_label`, or else "(refused)". In a design that could open, each question that it quotes is among the `answers`.
- **Required questions (9).** A request to refuse a required question fails, and writes nothing. Its 400 and its code are only tested. `next` has `required` just when its question is required. No list of an interview shows a refusal of one, and its `refused` count is 0. That's checked on every call: if the database held such a refusal, the request would panic before showing or counting it.
- **Counts (5, 6, 8).** The counts are worked out from the database's totals, and are right if those are. Then each choice's count and `refused` are the numbers of interviews that have that response on their path. `pending` is the number that have no counted answer there and can still be asked the question, and `skipped` the number that have none and can't. The four groups add up to the number of interviews. The totals themselves are only tested, including that they leave out stranded, waiting and outdated answers, and which conditions they split the interviews by.
- **Replies.** A request to check, count, show an interview or take an answer is answered with just the results above, worked out from all the rows that it loaded. In a design that could open, an answer that's accepted is among the reply's `answers`, as it was sent.
- **Writes.** Only the functions listed in src/main.stet write to the database, apart from the library's own writes, such as migrations.

**Where the proofs stop.**
- They don't see what a SQL statement does, or how a request or a reply is read and written as JSON. So it isn't proved that the right rows are loaded, or that an answer and its path are saved as the reply shows them.
- They don't say that a good request succeeds. That a valid draft is saved, and that an answer, a correction or an allowed refusal on the path is accepted, is only tested.
- They cover the calls that return, so they don't rule out a panic, or a request that runs out of time.

## What the database checks at each commit
These are checked at run time, whichever route or program writes, and aren't proved. src/database.tests and the scenes send a bad write for each.
- An interview is on an open questionnaire, and its saved `is_counted` and `next_question` are the path that the design's rules and each `ask_if` make of its saved answers, as far as the first that's outdated (4, 5, 6). src/migrations/5_check_path_in_force.sql works that out again, with none of the server's code. It relies on an open design having no loop. An interview that was saved before this check was added is checked at its next change, and `update interview set next_question = next_question` checks them all.
- No answer is a refusal of a required question, on the path or off it (9).
- An answer is only added or changed while it's on the path, or replaced by one that counts and is given for other quoted responses. It's never moved or deleted, and while it counts, what it was given for can't change (5).
- A respondent has one interview for a questionnaire. It's never deleted, and keeps its interviewer, questionnaire and respondent (6).
- A questionnaire starts as a draft, and a statement can't both write a design and open it. An open one is never changed or deleted (7).
- An account's role never changes.

## What's only tested
- The SQL and the JSON, including that the totals leave out the answers that are off their path, and split interviews by the right conditions. A separate model checks the whole server on four surveys and on random designs, with and without `ask_if` and `required`: the check, opening, and the interview and the counts after each answer or correction. That also covers which shortest and longest routes the check gives in a tie, that its lists have no repeats, and the order of `misplaced_conditions`. Another test covers which `bypass` it gives.
- That each counted answer was given to the words that its question now has, through random corrections, and that the upgrade changes no path or count.
- Roles, and keeping interviewers apart. One test finds each route by itself, including new ones, and tries it as each role. Two more check that no reply to an outsider depends on a draft, or on who another interviewer's respondent is, apart from the 409 for starting a second interview. Gaps in the ids do show how many drafts and interviews there are.
- That no route ignores a query parameter (10). The test finds each route by itself, including new ones.
- Which codes and names are refused, with each of Unicode's spaces, control characters and invisible ones.
- That a version changes just when the design does, through random replacements and openings, and which 409 each of those gets.
- That no route serves a token which ended while its request was arriving.
- That no request panics or gets a 500, on generated requests. Other tests race requests, lose replies, take the database away and restart the server.
- test/built_server.py runs the largest designs, the longest correction, an interview with 330,000 quotes, and a busy survey on two copies of the server. test/largest_conditions.py runs the largest designs that have an `ask_if`. test/readme_example.py runs the example above, and compares the replies. test/restore.py restores real dumps, and runs the SQL under "After a restore" as it's written here (13). They need `psql`, `pg_dump`, `pg_restore` and `curl`.
