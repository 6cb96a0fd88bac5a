# Notes

## Open questions
- **May booklets hold different questions?** The spec counts "the candidates who received" a question, so a booklet may leave some out. Ability and grades therefore go by the share answered correctly. Nothing adjusts for one booklet being harder than another.
- **What does withdrawing a question do to a mark?** Here it leaves both the mark and the total, so someone who had it right can drop a grade. Some boards give everyone the mark instead.
- **What is "the key" once a second answer is accepted?** Here a question stays flagged while a wrong option beats each accepted one, even if it doesn't beat the two together.
- **Should the service act on a preview?** The spec stops at previews, but grades have to be issued after them. So the board can make the ruling that was previewed, and then issue the grades.
- **May a center learn that another has sent a candidate's sheet?** Here it can, since its own sheet for that candidate is refused. It doesn't learn which center, or anything on the sheet. It can also send a sheet for another center's candidate first, which blocks the real one until it's removed. A roll of each center's candidates, from the board, would stop both.
- **Should the board be able to correct a key?** Here it can only accept a second answer, so those who chose a mistyped key keep their mark, or withdraw the question. A ruling that replaced the key would mend that.
- **Should the issue check every grade again?** Here it trusts the stored ones, so a wrong grade that another program wrote to the database becomes final. A check would make the issue as slow as a preview. For now, previewing `restore` on a question with no ruling counts such grades, and making that ruling mends them.
- **Should a center's requests be limited by rate?** Here they aren't. Centers take turns, but each write that has an idempotency key stores its reply for a day.

## Rules that must always hold
1. A candidate is marked on the options they chose, whichever booklet they sat.
2. A question is flagged exactly when the top band prefers a wrong option to the key, with bands computed without that question.
3. A question's option counts plus its blanks equal the candidates who received it.
4. A preview never alters a stored grade, and it shows just what the ruling would do.
5. Every stored grade follows from the candidate's one sheet and the rulings in force. Once issued, it never changes, and nor does anything that it follows from.
6. A test center never sees the key, a provisional grade or another center's sheets, and can't change those sheets. Before the issue, nothing that it's told, even in a refusal, depends on the keys, rulings or grades.
7. Once a token has been replaced, nothing that was sent with it is saved, even if it was sent earlier.

## Other rules
- Ability is the share right of the other questions that a candidate received, rounded down to a tenth of a percent. Withdrawn questions are left out, and with no other question it's 0.
- A question's bands divide only those who received it. With n of them and b bands, a candidate whom k others beat is in band 1 + k × b / n, rounded down. So ties share the higher band, and a lower band can be empty.
- A tie with the key isn't a flag, and blanks aren't an option. There's no least number of candidates for a flag.
- A withdrawn question is still tabulated and flagged, and is shown as withdrawn. A flag doesn't stop the board from issuing grades.
- A blank earns nothing, and a wrong answer costs nothing more. A center sends a spoiled answer as a blank.
- A grade's boundary is a percentage with up to two decimal places, and a score isn't rounded up to it.
- A question has one ruling at a time, so a new one replaces the last, and `restore` removes it. A preview compares against the stored grades, which follow the rulings already made.
- A withdrawal that would leave a booklet with no question is refused, and so is a new booklet whose questions are all withdrawn.
- Candidates and booklets are named by up to 32 capital letters, digits and hyphens.
- A center's new sheet for a candidate replaces its last. If another center has sent that candidate's, the upload is refused until that center or the board removes the sheet.
- An exam's keys, boundaries and booklets can't be edited. If a booklet was entered wrongly, the board adds it again under a new code, and centers send its sheets again.
- Once grades are issued, every write to the exam gets 409. Analysis and previews still work.
