# Notes

## Open questions
None.

## Rules that must always hold
1. A candidate is marked on the options they chose, whichever booklet they sat.
2. A question is flagged exactly when the top band prefers a wrong option to the key, with bands computed without that question.
3. A question's option counts plus its blanks equal the candidates who received it.
4. A preview never alters a stored grade, and it shows just what the ruling or the booklet's correction would do. It alters nothing else either.
5. Every stored grade follows from the candidate's one sheet and the layout, keys and rulings in force. Once issued, it never changes, and nor does anything that it follows from.
6. A test center never sees the key, a provisional grade or another center's sheets, and can't change those sheets. It's never shown a marking, even after the issue. Before the issue, nothing that it's told, even in a refusal, depends on the keys, rulings or grades. So it can't tell that a key was corrected. Nor does the time that a reply takes tell it how right its answers are.
7. A center can't keep the board from replacing its token, which takes under five seconds whatever the center is sending. Once a token has been replaced, nothing that was sent with it is saved, even if it was sent earlier.
8. After a key is corrected, every grade, band and flag is what it would be had the exam been set with that key.
9. Grades are issued only if every one follows from its sheet and the layout, keys and rulings in force.
10. After a booklet is corrected, every grade, table and flag is what it would be had the booklet been entered that way from the start.
11. For each question, over all bands, the booklets' counts of each option and of blanks add up to the whole exam's.
12. The marking that a lookup shows is the one that the candidate is graded by.
13. A marking's `mark` counts its entries that are `right`, and `out_of` those that aren't `withdrawn`.
14. Looking up a sheet changes nothing.
15. No grade is issued for a mark out of 0.
16. A write is never made while ignoring a query or a body that came with it.

## Other rules
- Booklets may hold different questions, so ability and grades go by the share answered correctly. Nothing adjusts for one booklet being harder than another.
- A withdrawal takes the question out of both the mark and the total, so someone who had it right can drop a grade.
- Ability is the share right of the other questions that a candidate received, rounded down to a tenth of a percent. Withdrawn questions are left out, and with no other question it's 0.
- A question's bands divide only those who received it. With n of them and b bands, a candidate whom k others beat is in band 1 + k × b / n, rounded down. So ties share the higher band, and a lower band can be empty.
- A flag needs a wrong option to beat each accepted one, though not the two together. A tie isn't a flag, and blanks aren't an option. There's no least number of candidates for a flag.
- One booklet's analysis is what the whole would be had only its sheets been sent. So it lists the questions that the booklet leaves out too, as received by nobody. An empty `booklet=` names none, and gets the whole analysis.
- A withdrawn question is still tabulated and flagged, and is shown as withdrawn. A flag doesn't stop the board from issuing grades.
- A blank earns nothing, and a wrong answer costs nothing more. A center sends a spoiled answer as a blank.
- A grade's boundary is a percentage with up to two decimal places, and a score isn't rounded up to it.
- The board can make the ruling that was previewed, and then issue the grades.
- A question has one withdrawal or second answer at a time, so a new ruling replaces it, and `restore` or `rekey` removes it. A preview compares against the stored grades, which follow the rulings already made.
- A corrected key stays in force through `accept`, `withdraw` and `restore`. Only another `rekey` changes it, and that may go back to the first key. The former key is a wrong option like any other, so it can be accepted as a second answer.
- `accept` and `rekey` get 400 on `option` if it's missing, isn't one of the question's, or is the key in force, even on a withdrawn question.
- A withdrawal that would leave a booklet with no question is refused, and so is a new or corrected booklet whose questions are all withdrawn.
- If another program leaves a booklet like that, the issue is refused even if nobody sat it. Uploads on it are still saved, since a refusal would tell a center of the withdrawal, and have the best grade until it's mended.
- Candidates and booklets are named by up to 32 capital letters, digits and hyphens.
- A center's new sheet for a candidate replaces its last.
- There's no roll of candidates. If another center has sent a candidate's sheet, the upload is refused until that center or the board removes it, so the board settles a clash by removing the wrong sheet. A center may learn that another has sent the sheet, and no more.
- Centers aren't limited by rate.
- An exam's boundaries, and its layouts and keys as set, can't be edited.
- A booklet's correction replaces its whole layout, and may repeat the one in force or go back to the first. Only those two are kept. The booklet's sheets stay as they were sent, so each has to fit the new layout, though it needn't fit the old one.
- A stored sheet that doesn't fit its booklet gets 409 `unmarkable_sheet`, which names one such candidate, from any request that has to mark it. A request about another booklet doesn't have to, and nor does an upload. The issue gives this refusal ahead of `stale_grades`.
- A lookup finds just the sheets in the caller's list. Any other gets 404, even if a center asks for its marking. An empty `marked=` asks for none.
- A marking is worked out from the layout, keys and rulings in force. So if the stored grade is stale, the marking shows the one that it should be.
- A stale grade gets the issue a 409 `stale_grades`, and is left as it is. Any ruling mends it, and counts it as moved. So does a correction of its own booklet, but not of another.
- A write's query, or a body that it doesn't take, is refused before the exam or an idempotency key is looked at. A `?` with nothing after it isn't a query.
- Once grades are issued, every other write to the exam gets 409. Analysis and previews still work.
