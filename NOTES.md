# Notes

## Open questions
- **May booklets hold different questions?** The spec counts "the candidates who received" a question, so a booklet may leave some out. Ability and grades therefore go by the share answered correctly. Nothing adjusts for one booklet being harder than another.
- **What does withdrawing a question do to a mark?** Here it leaves both the mark and the total, so someone who had it right can drop a grade. Some boards give everyone the mark instead.
- **What is "the key" once a second answer is accepted?** Here a question stays flagged while a wrong option beats each accepted one, even if it doesn't beat the two together.
- **Should the service act on a preview?** The spec stops at previews, but grades have to be issued after them. So the board can make the ruling that was previewed, and then issue the grades.

## Rules that must always hold
1. A candidate is marked on the options they chose, whichever booklet they sat.
2. A question is flagged exactly when the top band prefers a wrong option to the key, with bands computed without that question.
3. A question's option counts plus its blanks equal the candidates who received it.
4. A preview never alters a stored grade, and it shows just what the ruling would do.
5. Every stored grade follows from the candidate's one sheet and the rulings in force. Once issued, it never changes.
6. A test center never sees the key, a provisional grade or another center's sheets, and can't change those sheets.
