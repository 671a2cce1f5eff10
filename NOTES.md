# Notes

## Open questions
None.

## Rules that must always hold
README.md refers to these by number.

1. A questionnaire opens only if every question can be reached and every route ends.
2. No respondent is asked a question that quotes one they haven't been asked.
3. The check is exact: without a loop, every route that it reports can be taken, and it overlooks none. So no interview is shorter than its shortest route, or longer than its longest.
4. A respondent is asked just the questions that the skip rules and each `ask_if` give for their counted answers as they now stand, and no answer to another question is counted. Nobody is asked again a question whose kept answer isn't outdated.
5. A correction loses no other answer, and an answer that it strands or outdates is in no count. So every answer that's counted was given for the quoted responses as they now stand, whatever has been corrected, and in whatever order.
6. Each interview counts once for each question, and a skip is never counted as a refusal.
7. A questionnaire never changes once it's open.
8. An interview is pending at a question just when it has no counted answer there, and can still be asked it.
9. No refusal of a required question is ever saved or counted, and a refusal that's turned away changes nothing.
10. No route but `/healthz` accepts a query parameter that it doesn't take.
11. The check lists every misplaced condition, and no other.
12. A request that names a version never opens or replaces a design with a different one.
13. After a restore and README.md's steps, no interview's, questionnaire's or account's number is given out twice, and no token from before works but `ADMIN_TOKEN`.

## Other rules
### Accounts and requests
- The service is for one survey organization. Any designer may replace any draft, and any analyst may count any open questionnaire.
- An account has one role. An admin's own token can't design, interview or count, but an admin may issue any account a token and use it. That's how to finish the interviews of someone who has left.
- An account's name can't be just spaces, control characters or invisible ones.
- A token that ends while a request is still arriving gets that request refused. One whose transaction has already begun may finish.
- A caller with no token or the wrong role gets 401 or 403, whatever the query. Otherwise the first unknown parameter is named, ahead of a bad field or an unknown id, and nothing changes.

### Designs
- A label can't have braces, since those in a question's text always make a quote. A `refused_label` has the limits of any label.
- An `ask_if` is shown as it was sent. Conditions with the same question and responses count as one in play, whatever the order of their `choices`, and a choice that's listed twice counts once.
- `too_many_conditions` gives the key and position of the first such question in the list, even an unreachable one.
- A `required` that's null counts as left out, like a design's other optional fields.
- Any question that isn't required may be refused, so that refusal's route counts for reachability, loops, quotes, times, and what's pending or stranded. A refused question takes its full seconds, and is a collected answer for a quote.
- A required question may have an `if_refused` and a `refused_label`, and a condition may list its refusal. They're validated and shown like any others, and never take effect, so a question that only they lead to is unreachable. For `too_many_conditions`, conditions still differ by the responses that they list.
- A rule that nothing can use is no link, so it makes no loop and puts no condition in play. One is a required question's `if_refused`. The other is a `next` whose question has a `skip_to` for each choice, is required or has an `if_refused`, and has either no `ask_if` or an `otherwise`.

### Versions and opening
- A version is letters and digits, and goes by the design as it's shown, title included. So saving the same design again keeps it, however the JSON is laid out, and going back to an earlier design brings back that version.
- Opening a questionnaire that's already open succeeds, unless it names another version, and changes nothing.

### The check
- A loop is an endless route even if it has a way out. One that no link from the first question leads to isn't a loop, so that draft is checked with its conditions, and can get `too_many_conditions`.
- With a loop, the check's routes include a question that they leave by its `otherwise`.
- Unsafe quotes are listed in the order of the quoted questions, and then of those that quote them. A quote in an unreachable question is only reported once that can be reached.
- A `bypass` asks as few questions as any does. Of routes that tie for that, or for shortest or longest, the check gives the one whose responses come first, with a refusal last.
- `misplaced_conditions` is always there, even with loops or unreachable questions. It has each pair once, in the order of the questions and then of their conditions. A condition that can't hold for another reason isn't listed, such as one that needs a choice which ends the interview.

### Interviews and counts
- An accent that's encoded another way makes a different code. The invisible characters that a new code can't have include the joiners that some scripts and emoji use. A code that's already saved with one is still found, by exactly those characters.
- A code is unique within a questionnaire across all interviewers, so a 409 tells one interviewer that another has that respondent.
- A finished interview can still be corrected, which may leave it unfinished. A correction replaces that question's own answer, and the old value is only kept with the answers that quoted it.
- An answer is taken as given for the quoted responses that stand when it arrives. Those are compared by choice key, and a refusal is one more.
- Only a question's own quotes can outdate its answer. If it quotes an answer that's itself outdated, it waits, and returns if that one is given again with the same response.
- Small counts aren't hidden, though counting before and after one interview shows its answers. Gaps in the ids show how many drafts and interviews there are.

### Sizes
- A design can have 2,000,000 bytes, 1,000 questions and 500 choices a question. A question takes 1 to 3,600 seconds, and `max_seconds` is 1 to 10,000,000.
- A key has 1 to 40 of a-z, 0-9 and _. A question's text can have 2,000 characters, a title or a label 200, and a respondent's code or an account's name 100.
