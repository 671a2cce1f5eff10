# Reviews

## 2027-01-07, after `required`
**No bug found.** All of this ran against the built server, on Postgres.

- **Rules.** A brute-force model of my own agreed on about 1,700 random designs with skips, conditions, quotes and `required`, and keys such as `null`, `0` and `00`. It compared the check and opening, and the interview and counts after each of 25,000 answers, corrections and refusals.
- **Input.** Wrong types, nulls, misspelled and repeated fields, odd Unicode, the edges of the limits on text, seconds and ids, paging, another interviewer's interview, and reused `Idempotency-Key`s.
- **Several at once.** 100 interviewers while an analyst counted, racing corrections to one interview, racing starts for one respondent, and replacing a draft while it was opened. A second copy was killed four times under load, and retries with a key lost and doubled nothing.
- **Size.** Four designs of nearly 2 MB, two with 9,990 different conditions. Counting 30,000 unfinished interviews with 2 million answers took 0.5 s, or 3.4 s with ten conditions in play.
- **Not tried.** Upgrades from older builds, and losing the database.

### For the owner to decide
I saw each of these. All but the last two follow from a rule in NOTES.md.

1. **A designer can open a draft that they haven't seen.** Dee saves a draft with a required question, and checks it. Another designer saves a copy without `required`. Dee's open succeeds, with no warning, and that questionnaire can never be changed or closed. Should saving and opening say which version they mean?
2. **A mistyped respondent is counted twice, for good.** `case 17`, `Case 17`, and the same with a no-break or zero-width space inside, start four interviews. No interview can be withdrawn, so each extra one stays in `interviews` and `pending`.
3. **An answer can outlast the context that it was given in.** `hours` reads "How long at {place}?", and `usual` reads "Was {hours} usual there?". Answer `home`, `long` and `yes`, correct `place` to `office`, and answer `long` again. The interview is finished, and the `yes` about home counts. Should a quote of a quote outdate an answer?
4. **An answer that arrives late counts for the new wording.** In that design, an answer to `hours` is accepted after `place` has been corrected, with nothing to say which place was read out. So a second screen, or a delayed request, can count hours at home as hours at the office.
5. **A condition that can never hold may go unreported.** With `any` of one condition on an earlier question and one on a later question, the check finds nothing and `can_open` is true. A designer who named the wrong question isn't told, and the respondents that they meant are passed over.
6. **The slowest check holds up other surveys.** The design in `check_most_situations` (test/largest_conditions.py), with its unsafe quotes, took 14 to 20 s to check here. Meanwhile 12 interviewers answered a two-question survey on kept-alive connections. In two runs of three, one or two of them waited that whole time and got 503, with their answer not saved. Of four such checks at once, two got 504. I don't count it as a bug, since no real survey looks like that: 1,000 questions with ten conditions in play and no skips took 0.2 s.
7. **An empty or misspelled filter lists everything.** `GET /interviews?respondent=` and `?respondnt=R` both list all of the caller's interviews. A screen that takes the first match would show the wrong respondent.

## 2027-01-07, second review: upgrades and losing the database
**No bug found,** though point 8 comes close. This review went where the last one didn't. All of it ran against built servers, on Postgres 15.

- **Upgrades.** I built four older versions (6e0ef50, 588ffc4, 1bf54f9 and 953e7bf), and upgraded from each directly, and through all of them in turn, with 780 random designs and 24,000 answers and corrections. No design, check, interview or count changed. A request that was repeated with its key got its first reply, and no older build would start again. Older copies that were left running saved no refusal of a required question.
- **Large upgrades.** With 2 million answers, I started two copies together, and in another run killed one partway and started it again. The counts were the same after each upgrade that finished.
- **Losing the database.** While 12 interviewers worked and retried with keys, I dropped 388 replies to commits, cut connections at random, took the database away for 40 s, silenced its connections, and crashed it twice. The server recovered by itself each time. All 1,191 interviews matched their last replies, and so did each choice's count.
- **Backups.** After `pg_dump` and `pg_restore`, the interview and counts were the same, and the database still refused a wrong path.
- **Long interviews.** 100 interviewers on a survey of 300 questions, each pausing half a second, had all 20,000 answers accepted, the slowest in 7 s. At a slower pace, three analysts counting 2 million answers didn't hold them up. Those counts took up to 6 s when Postgres's statistics were out of date.
- **Finding a respondent** by codes such as `a+b`, `50%`, `a&respondent=b`, `007` and 100 emoji gave just the right interview.
- **Not tried.** A pooler, a failover to a standby, a full disk, and a collation other than C.

### For the owner to decide
I saw each of these. The numbers go on from the last review's.

8. **The upgrade from a build with no `outdated` list can need 100 times the data's size in free disk.** On 588ffc4, open a survey of 500 questions in which every second one quotes the one before, and add 4,000 finished interviews (I put them in by SQL). That's 2 million answers, in 235 MB. Starting today's build took 64 to 75 s, and Postgres used 24 GB of temporary files. README.md says about half a minute, and nothing about disk.
    - With 2 million answers each time, 100 questions with 19 quoting took 2 GB, and 300 with 99 quoting took 10 GB. With 1,000 and 999 quoting, I stopped it at 30 GB.
    - It happened while Postgres had no statistics for the `questionnaire` table. By default it gathers none until over 50 rows have changed, so that's usual with a few surveys. After `vacuum analyze` of the three tables, the first case took 29 s and 0.1 GB, and the last 53 s and 0.2 GB.
    - I don't count it as a bug, since each run that I let finish gave the right counts, and none took minutes. But on a smaller disk it couldn't finish, with the older copies already stopped. Does any database still need this upgrade? If so, README.md should warn of it.
9. **After a restore, an answer can go to the wrong respondent.** Take a backup, start Bo's interview (number 2), restore the backup, and start Cy's, which is also number 2. If that interviewer's screen still has Bo open, its next answer gets 200 and counts as Cy's. Only the reply's `respondent` shows it. A token that was ended after the backup also works again. README.md says nothing of restoring. Should it say to move the ids on and issue new tokens?
10. **Keys take far more room than answers.** Each answer that's sent with an `Idempotency-Key` keeps its whole reply, which lists all the interview's answers, for a day. On the survey of 300 questions, 24,000 answers kept 211 MB that way, over 70 times what the answers themselves take. A busy day of long interviews needs disk for that.
