# Notes

## Open questions
- **May a skip rule look at an earlier answer?** Here it looks only at the answer just given. To branch on an earlier answer, a designer gives each branch its own copy of the questions in between.
- **Should an overlong questionnaire open?** SPEC.md gives the conditions for opening, and length isn't among them. So the report flags it, and it opens.
- **Is a refusal a "collected" answer, for a quote?** Here it is, since any question may be refused. The quote then reads "(refused)".
- **Should a question be asked again when the answer that it quotes is corrected?** Here it isn't. Its answer stands for as long as it's on the respondent's path.

## Rules that must always hold
1. A questionnaire opens only if every question can be reached and every route ends.
2. No respondent is asked a question that quotes one they haven't been asked.
3. No interview is shorter than the shortest route reported, or longer than the longest.
4. A respondent is asked just the questions that the skip rules give for their answers as they now stand.
5. A correction loses no other answer, and an answer that it strands is in no count.
6. Each interview counts once for each question, and a skip is never counted as a refusal.
7. A questionnaire never changes once it's open.
