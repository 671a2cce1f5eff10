# Notes

## Open questions
None.

## Rules that must always hold
README.md refers to these by number.

1. A questionnaire opens only if every question can be reached and every route ends.
2. No respondent is asked a question that quotes one they haven't been asked.
3. The check is exact: without a loop, every route that it reports can be taken, and it overlooks none. So no interview is shorter than its shortest route, or longer than its longest.
4. A respondent is asked just the questions that the skip rules and each `ask_if` give for their counted answers as they now stand, and no answer to another question is counted. Nobody is asked again a question whose kept answer isn't outdated.
5. A correction loses no other answer, and an answer that it strands or outdates is in no count. So every answer that's counted was given for the quoted responses as they now stand, whatever has been corrected, and in whatever order.
6. Each interview counts once for each question, and a skip is never counted as a refusal.
7. A questionnaire never changes once it's open.
8. An interview is pending at a question just when it has no counted answer there, and can still be asked it.
9. No refusal of a required question is ever saved or counted, and a refusal that's turned away changes nothing.
10. No route but `/healthz` accepts a query parameter that it doesn't take.
11. The check lists every misplaced condition, and no other.
12. A request that names a version never opens or replaces a design with a different one.
13. After a restore and README.md's steps, no interview's, questionnaire's or account's number is given out twice, and no token from before works but `ADMIN_TOKEN`.

## Other rules
- The service is for one survey organization. Any designer may replace any draft, and unless they name a version, the last to save wins. Any analyst may count any open questionnaire.
- A version goes by the design as it's shown, title included. So saving the same design again keeps it, however the JSON is laid out, and going back to an earlier design brings back that version. A list and the reply to opening don't have it.
- An account has one role, which never changes. An admin's own token can't design, interview or count, but an admin may issue any account a token and use it. That's how to finish the interviews of someone who has left.
- A token that ends while a request is still arriving gets that request refused. One whose transaction has already begun may finish.
- A caller with no token or the wrong role gets 401 or 403, whatever the query. Otherwise the first unknown parameter is named, ahead of a bad field or an unknown id.
- A draft is refused with 400 if a key is used twice, or a rule or a quote names no question. It may have any other flaw until it's opened.
- A condition may name a question that comes later, or on another branch. It then never holds, but the draft is saved.
- Conditions have the same responses whatever the order of their `choices`, and a choice that's listed twice counts once. An `ask_if` is shown as it was sent.
- `too_many_conditions` names the first such question in the list, even an unreachable one.
- With a loop, the check's routes follow links, so they include a question that they leave by its `otherwise`.
- An answer is taken as given for the quoted responses that stand when it arrives. It needn't say which wording was read out, since an interview has one interviewer.
- Any question that isn't required may be refused, so that refusal's route counts for reachability, loops, quotes, times, and what's pending or stranded. A refused question takes its full seconds, and is a collected answer for a quote.
- A required question may have an `if_refused` and a `refused_label`, and a condition may list its refusal. They're validated and shown like any others, and never take effect. That `if_refused` is no link, so it makes no loop and puts no condition in play. For `too_many_conditions`, conditions still differ by the responses that they list.
- A `required` that's null counts as left out, like a design's other optional fields.
- A `next` that nothing uses is no link, so it makes no loop and puts no condition in play. That's one whose question has a `skip_to` for each choice, is required or has an `if_refused`, and has either no `ask_if` or an `otherwise`.
- A loop is an endless route even if it has a way out. One that no link from the first question leads to isn't a loop, so that draft is checked with its conditions, and can get `too_many_conditions`. A quote in an unreachable question is only reported once that can be reached.
- A `bypass` asks as few questions as any does. Of routes that tie for that, or for shortest or longest, the check gives the one whose responses come first, with a refusal last.
- Braces in a question's text always make a quote, and a label can't have any.
- An overlong questionnaire opens, and its check flags it.
- Opening a questionnaire that's already open succeeds, unless it names another version, and changes nothing. Nothing can be closed or deleted.
- The invisible characters that a new code can't have include the joiners that some scripts and emoji use. A code is unique within a questionnaire across all interviewers, so a 409 tells one interviewer that another has that respondent.
- A finished interview can still be corrected, which may leave it unfinished. A correction replaces that question's own answer, and the old value is only kept with the answers that quoted it.
- A waiting or stranded answer can't be changed until it's back on the path. A waiting or outdated answer's question counts as pending, and a stranded one's as skipped.
- Only a question's own quotes can outdate its answer. If it quotes an answer that's itself outdated, it waits, and returns if that one is given again with the same response.
- Unfinished interviews are in the counts. Whether a question is pending goes by the counted answers, and the rules from the interview's next question on, whatever answers are waiting or outdated.
- Small counts aren't hidden, though counting before and after one interview shows its answers. Nor are the numbers of drafts and interviews secret.
- The slowest check may delay other requests.
- A design can have 2,000,000 bytes, 1,000 questions and 500 choices a question. A question takes 1 to 3,600 seconds, and `max_seconds` is 1 to 10,000,000.
- A key has 1 to 40 of a-z, 0-9 and _. A question's text can have 2,000 characters, a title or a label 200, and a respondent's code or an account's name 100.
