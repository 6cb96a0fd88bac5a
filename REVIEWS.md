# Reviews

## 2027-01-07, at 7b0752b
One bug was found.

### Bug: a center can find the whole key before the issue, by timing its own uploads
**Input.** Start from README.md's Physics exam and booklet X, before any ruling. On X, `AAA` passes, and `BAA`, `CAA` and `---` fail. With only the center's token:
1. Upload 5,000 sheets, for candidates T0 to T4999, all with the answers `---`.
2. Upload the same candidates again, all with one guess, and time that request.
3. Repeat both steps 40 times for each of the three guesses, in a random order.

To see it in a refusal, first fill the center's 100,000 sheets with `---`. Then time an upload of 4,999 of those candidates with the guess, and one new candidate. That gets 409 `too_many_sheets`, and saves nothing.

**The right answer.** The center shouldn't be able to tell the guesses apart. NOTES.md's rule 6 says that it never sees the key or a provisional grade, that nothing it's told depends on them "even in a refusal", and that it can't tell that a key was corrected. The project counts a reply's time as part of that: slow/timing.py was added for a leak of 0.2 ms.

**What it did.** The replies were the same, but the guess that passes took 25 to 45 ms longer. These are median times in ms, over the loopback address:

| Upload | Question 3's key | `AAA` | `BAA` | `CAA` |
|-|-|-|-|-|
| Saved | C, as set | **169** | 137 | 145 |
| Saved | A, after a `rekey` | 147 | **191** | 146 |
| Refused | C | **229** | 189 | 187 |
| Refused | A, after a `rekey` | 180 | **218** | 179 |

That's enough to read off a key. On an exam of 20 questions with four options, a random key, and boundaries at 80, 65, 50, 35 and 0, a script that had only a center's token and a clock **found all 20 keys in 1,041 uploads and 164 seconds**. It compared the time to change the 5,000 sheets between a guess and all blanks with the time to send them again unchanged. It guessed until a sheet seemed to beat the lowest grade, blanked answers until each one left was needed, dropped one of those, and tried the options of each other question. The center can then replace its real candidates' sheets with full marks.

### For the owner to decide
Each of these was tried, and follows from a rule or a gap that README.md or NOTES.md gives.
- **Should a center be able to replace sheets without limit, and without a record of the earlier answers?** None of the 1,041 uploads above was held back. Nor does anything check a candidate's booklet: when a center sent ANN again on a booklet of one question, she went from fail to pass.
- **Should one center be able to hold up another's upload?** With no roll of candidates, a center sent a blank sheet for ZOE. The other center's whole upload, which had ZOE in it, then got 409 `candidate_taken`.
- **Should a center be able to send a sheet that only fits a proposed layout?** Booklet Y was entered with two of its three questions, and ED sent with `AB`. The correction to three questions got 409 `unmarkable_sheet`, for which README.md suggests sending the sheet again. But `ABC` got 400, "must have 2 answers". Each such sheet has to be removed, one request at a time, and sent again after the correction.
- **Should `rekey` end a withdrawal without saying so?** After a `withdraw` and then a `rekey` of question 3, the question counted again and a candidate dropped to fail. The reply counts that move, but doesn't mention the withdrawal.
- **Should the issue notice a sheet that another program changed along with its grade?** DI's answers were set to `AAA` and the grade to pass in the database, and that pass was issued.

### What else was tried, with nothing found
- 150 random exams and 3,750 steps, against a new model with exact fractions: uploads, removals, all four rulings, corrections, their previews, stored grades, bands, flags, markings and the issue. They had ties, short booklets, exams of one question, and boundaries such as 66.66 and 66.67.
- Strangers, another center, an examiner's removal, a token replaced while an upload was arriving, and writes repeated under an idempotency key.
- Odd grade names, candidates such as `-`, `007` and `NULL`, NUL bytes, odd decimals, paths and queries, and pages of one item.
- Eight callers at once on two copies of the server, ending in the issue. A copy that was killed during a large ruling left the key and every grade as they were.
- Another program's update, `truncate` and repeatable-read write on an issued exam, which were all refused. An invalid stored layout gets 500, as the owner has accepted.
- A million sheets on 100 booklets of 500 questions with 10 options. A ruling that moved every grade took 92 s beside a preview, and uploads waited for it and were graded under it. A removal that waited got 503 after 30 s. The issue took 11 s.
