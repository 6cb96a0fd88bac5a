# Notes

## Rules that must always hold
1. A candidate is marked on the options they chose, whichever booklet they sat.
2. A question is flagged exactly when the top band prefers a wrong option to the key, with bands computed without that question.
3. A question's option counts plus its blanks equal the candidates who received it. Over all bands, its booklets' counts add up to the whole exam's.
4. A preview or a lookup changes nothing. A preview shows just what the ruling or the booklet's correction would do.
5. Every stored grade follows from the candidate's one sheet and the layout, keys and rulings in force. Grades are issued only if every one does, and never for a mark out of 0. Once issued, a grade never changes, and nor does anything that it follows from.
6. A test center never sees the key, a provisional grade or another center's sheets, and can't change those sheets. It's never shown a marking, even after the issue. Before the issue, nothing that it's told, even in a refusal, depends on the keys, rulings or grades. So it can't tell that a key was corrected. Nor does the time that a reply takes tell it how right its answers are.
7. A center can't keep the board from replacing its token, which takes under five seconds whatever the center is sending. Once a token has been replaced, nothing that was sent with it is saved, even if it was sent earlier.
8. After a key or a booklet is corrected, every grade, band, table and flag is what it would be had it been entered that way from the start.
9. The marking that a lookup shows is the one that the candidate is graded by. Its `mark` counts its entries that are `right`, and `out_of` those that aren't `withdrawn`.
10. A write is never made while ignoring a query or a body that came with it.

## Other rules

### Marks and grades
- Booklets may hold different questions, so ability and grades go by the share answered correctly. Nothing adjusts for one booklet being harder than another.
- A blank earns nothing, and a wrong answer costs nothing more. A center sends a spoiled answer as a blank.
- A grade's boundary is a percentage with up to two decimal places, and a score isn't rounded up to it. Its name has 1 to 20 characters.

### Bands and flags
- Ability is the share right of the other questions that a candidate received, rounded down to a tenth of a percent. Withdrawn questions are left out, and with no other question it's 0.
- A question's bands divide only those who received it. With n of them and b bands, a candidate whom k others beat is in band 1 + k × b / n, rounded down. So ties share the higher band, and a lower band can be empty.
- A flag needs a wrong option to beat each accepted one, though not the two together. A tie isn't a flag, and blanks aren't an option. There's no least number of candidates for a flag.
- One booklet's analysis is what the whole would be had only its sheets been sent. So it lists the questions that the booklet leaves out too, as received by nobody. An empty `booklet=` names none, and gets the whole analysis.
- A withdrawn question is tabulated and flagged like any other, and is shown as withdrawn. A flag doesn't stop the board from issuing grades.

### Rulings and corrections
- A withdrawal takes the question out of both the mark and the total, so someone who had it right can drop a grade.
- A question has one withdrawal or second answer at a time, so a new ruling replaces it, and `restore` or `rekey` removes it.
- Only another `rekey` changes a corrected key, and that may go back to the first key. The former key is a wrong option like any other, so it can be accepted as a second answer.
- `accept` and `rekey` get 400 on `option` if it's missing, isn't one of the question's, or is the key in force, even on a withdrawn question.
- A booklet's correction may repeat the layout in force or go back to the first. Only those two are kept. The booklet's sheets needn't fit the layout that's replaced.

### Sheets
- Candidates and booklets are named by up to 32 capital letters, digits and hyphens.
- A center's new sheet for a candidate replaces its last.
- There's no roll of candidates. If another center has sent a candidate's sheet, the upload is refused until that center or the board removes it, so the board settles a clash by removing the wrong sheet. A center may learn that another has sent the sheet, and no more.
- An upload is refused for its first bad or repeated sheet, ahead of a clash with another center, and for a clash ahead of the center's limit.
- A lookup finds just the sheets in the caller's list. Any other gets 404, even if a center asks for its marking. An empty `marked=` asks for none.

### After another program has written to the database
- A booklet with only withdrawn questions stops the issue even if nobody sat it. Uploads on it are saved, since a refusal would tell a center of the withdrawal, and have the best grade until it's mended.
- A sheet that doesn't fit its booklet doesn't stop an upload, or a request about another booklet. The issue is refused for it ahead of a stale grade.
- A ruling counts each stale grade that it mends as moved. A correction mends and counts those of its own booklet, but not of another.
- If a stored grade is stale, the sheet's marking shows the one that it should be.

### Any write
- A write's query, or a body that it doesn't take, is refused before the exam or an idempotency key is looked at. A `?` with nothing after it isn't a query.
- Once grades are issued, every other write to the exam gets 409. Analysis and previews can be asked for afterward.
