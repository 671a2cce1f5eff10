# Survey Skip Checker

An HTTP service for questionnaires with skip rules, written in Stet, with its data in Postgres. It finds questions that no route reaches, routes that never end, unsafe quotes of earlier answers, and the shortest and longest interviews. Interviewers record and correct answers, and it repairs the respondent's path. Analysts get counts that tell a skipped question from a refused one.

## Running it
With Postgres 14 or later installed, this serves it on a development database:

    export ADMIN_TOKEN=$(openssl rand -hex 16)
    stet run

`stet release` builds it in out/. That program needs `ADMIN_TOKEN` (16 bytes or more) and `DATABASE_URL`, and listens on `HOST` (127.0.0.1) and `PORT` (8080). Set `HOSTS` to any names that it's called by. Several copies can share a database.

## An example
In a shell with the same `ADMIN_TOKEN`, and on an empty database:

```sh
api() { curl -s -w '\n' -H "Authorization: Bearer $1" -X "$2" "127.0.0.1:8080$3" ${4:+--json "$4"}; }
token_for() {
  id=$(api "$ADMIN_TOKEN" POST /accounts "{\"name\": \"$1\", \"role\": \"$2\"}" | tr -dc 0-9)
  api "$ADMIN_TOKEN" POST "/accounts/$id/token" | cut -d '"' -f 4
}
dee=$(token_for Dee designer); ivy=$(token_for Ivy interviewer); ana=$(token_for Ana analyst)

api "$dee" POST /questionnaires '{"title": "Time use", "max_seconds": 40, "questions": [
  {"key": "worked", "text": "Did you work yesterday?", "seconds": 10, "next": "end",
   "choices": [{"key": "yes", "label": "Yes", "skip_to": "place"}, {"key": "no", "label": "No"}]},
  {"key": "place", "text": "Where?", "seconds": 15, "next": "hours", "if_refused": "end",
   "choices": [{"key": "home", "label": "at home"}, {"key": "office", "label": "at the office"}]},
  {"key": "hours", "text": "How long did you work {place}?", "seconds": 20, "next": "end",
   "choices": [{"key": "part", "label": "Under 6 hours"}, {"key": "full", "label": "Longer"}]}]}'
api "$dee" GET /questionnaires/1/check     # 10 to 45 seconds, so it's overlong
api "$dee" POST /questionnaires/1/open

api "$ivy" POST /interviews '{"questionnaire_id": 1, "respondent": "case 17"}'
api "$ivy" PUT /interviews/1/answers/worked '{"choice": "yes"}'
api "$ivy" PUT /interviews/1/answers/place '{"choice": "home"}'  # "How long did you work at home?"
api "$ivy" PUT /interviews/1/answers/hours '{"refused": true}'
api "$ivy" PUT /interviews/1/answers/worked '{"choice": "no"}'   # strands place and hours
api "$ana" GET /questionnaires/1/counts                          # both now count as skipped
```

## Routes
| Route | Who | What it does |
|-|-|-|
| `POST /accounts` | admin | Adds a `designer`, an `interviewer`, an `analyst` or an `admin` |
| `POST /accounts/:id/token` | admin | Issues a bearer token, and ends the account's last one |
| `POST /questionnaires` | designer | Saves a draft |
| `PUT /questionnaires/:id` | designer | Replaces a draft |
| `GET /questionnaires`, `GET /questionnaires/:id` | any role | Lists or shows them. Only designers see drafts |
| `GET /questionnaires/:id/check` | any role | Reports on its routes |
| `POST /questionnaires/:id/open` | designer | Opens it for good, or gives 409 `unsound` |
| `POST /interviews` | interviewer | Starts an interview, or gives 409 if the respondent has one |
| `GET /interviews`, `GET /interviews/:id` | interviewer | Lists or shows their own. Filter by `questionnaire_id` and `respondent` |
| `PUT /interviews/:id/answers/:question` | interviewer | Answers the next question or corrects an earlier one, or gives 409 `not_on_path` |
| `GET /questionnaires/:id/counts` | analyst | Counts each question's outcomes |
| `GET /healthz` | anyone | Says whether it's ready |

A list takes `limit`, and `after` with the last page's `next`. A write that's sent again with the same `Idempotency-Key` header isn't done twice, apart from issuing a token. A field with no value is left out of a reply.

**A design** starts at its first question. After each one, the interview goes to the choice's `skip_to`, or on a refusal to `if_refused`, and otherwise to `next`. Each of those is a question's key, or `end`. `{key}` in a question's text quotes the label that was chosen for that question.

**A check** has `can_open`, the `unreachable` questions, an `endless_route` if there is one, and the `unsafe_quotes`. The first ten of those have a `bypass`, which is a route that misses the quoted question. If every route ends, it also has the `shortest` and `longest`, and `is_overlong` if the longest is over `max_seconds`.

**An interview** has the `next` question, or `is_finished`, and three lists of answers. `answers` are on the path, and only they count. `waiting` ones lie beyond a question that a correction has opened up, and return without being asked again if the path comes to them. No route ahead leads to the `stranded` ones, but they return if another correction restores their branch.

**Counts** put each interview in one of four groups for each question: `answered` (split up in `choices`), `refused`, `pending` if some route may still lead it there, and `skipped` if none can.

## What's proved
The proofs are about a questionnaire's numbered questions and rules, and hold for every questionnaire and every route, including those taken by refusals.
- The route that opens a questionnaire does so only if every question is reachable, every route ends, and every route to a question passes through each one that it quotes. The check says `can_open` for exactly those questionnaires.
- The search for unreachable questions and unsafe quotes finds all of them and no others, and each loop or bypass that it gives is a real route.
- The shortest and longest routes can both be taken, in the times given, and every other route's time is between them.
- After any answers and corrections, the path is the one that the skip rules give. A correction changes no other answer, and an answer to a question off the path is refused.
- In a questionnaire that could open, each question that the next one quotes has an answer or a refusal on the path, and no question that's on the path can come up again.
- Given the database's totals, `pending` is the number of interviews that can still reach the question, and the four groups add up to the number of interviews.

## What's only tested, or checked as it runs
- Turning a design's keys and braces into numbers and back, filling in quotes, `is_overlong`, and sorting kept answers into waiting and stranded are only tested.
- So are the replies that are made from the proved results, and all of the SQL, including that stranded answers are saved, and left out of the counts. One test compares the whole server with a separate model, over random answers and corrections. Others race requests, lose replies and restart the server.
- Roles, and keeping interviewers apart, are tested.
- The database refuses a change to an open questionnaire, a deleted answer, and a second interview of one respondent.
- test/built_server.py runs the largest designs, and a busy survey on two copies of the server.
