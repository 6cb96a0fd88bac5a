# Reviews

The three bugs below have since been fixed. So have a mark out of 0 at the issue, and a write that ignores a query. The owner has kept the rules behind the other questions.

## 2027-01-07, at 7b0752b
One bug was found.

### Bug: a center can find the whole key before the issue, by timing its own uploads
**Input.** Start from README.md's Physics exam and booklet X, before any ruling. On X, `AAA` passes, and `BAA`, `CAA` and `---` fail. With only the center's token:
1. Upload 5,000 sheets, for candidates T0 to T4999, all with the answers `---`.
2. Upload the same candidates again, all with one guess, and time that request.
3. Repeat both steps 40 times for each of the three guesses, in a random order.

To see it in a refusal, first fill the center's 100,000 sheets with `---`. Then time an upload of 4,999 of those candidates with the guess, and one new candidate. That gets 409 `too_many_sheets`, and saves nothing.

**The right answer.** The center shouldn't be able to tell the guesses apart. NOTES.md's rule 6 says that it never sees the key or a provisional grade, that nothing it's told depends on them "even in a refusal", and that it can't tell that a key was corrected. The project counts a reply's time as part of that: slow/timing.py was added for a leak of 0.2 ms.

**What it did.** The replies were the same, but the guess that passes took 25 to 45 ms longer. These are median times in ms, over the loopback address:

| Upload | Question 3's key | `AAA` | `BAA` | `CAA` |
|-|-|-|-|-|
| Saved | C, as set | **169** | 137 | 145 |
| Saved | A, after a `rekey` | 147 | **191** | 146 |
| Refused | C | **229** | 189 | 187 |
| Refused | A, after a `rekey` | 180 | **218** | 179 |

That's enough to read off a key. On an exam of 20 questions with four options, a random key, and boundaries at 80, 65, 50, 35 and 0, a script that had only a center's token and a clock **found all 20 keys in 1,041 uploads and 164 seconds**. It compared the time to change the 5,000 sheets between a guess and all blanks with the time to send them again unchanged. It guessed until a sheet seemed to beat the lowest grade, blanked answers until each one left was needed, dropped one of those, and tried the options of each other question. The center can then replace its real candidates' sheets with full marks.

### For the owner to decide
Each of these was tried, and follows from a rule or a gap that README.md or NOTES.md gives.
- **Should a center be able to replace sheets without limit, and without a record of the earlier answers?** None of the 1,041 uploads above was held back. Nor does anything check a candidate's booklet: when a center sent ANN again on a booklet of one question, she went from fail to pass.
- **Should one center be able to hold up another's upload?** With no roll of candidates, a center sent a blank sheet for ZOE. The other center's whole upload, which had ZOE in it, then got 409 `candidate_taken`.
- **Should a center be able to send a sheet that only fits a proposed layout?** Booklet Y was entered with two of its three questions, and ED sent with `AB`. The correction to three questions got 409 `unmarkable_sheet`, for which README.md suggests sending the sheet again. But `ABC` got 400, "must have 2 answers". Each such sheet has to be removed, one request at a time, and sent again after the correction.
- **Should `rekey` end a withdrawal without saying so?** After a `withdraw` and then a `rekey` of question 3, the question counted again and a candidate dropped to fail. The reply counts that move, but doesn't mention the withdrawal.
- **Should the issue notice a sheet that another program changed along with its grade?** DI's answers were set to `AAA` and the grade to pass in the database, and that pass was issued.

### What else was tried, with nothing found
- 150 random exams and 3,750 steps, against a new model with exact fractions: uploads, removals, all four rulings, corrections, their previews, stored grades, bands, flags, markings and the issue. They had ties, short booklets, exams of one question, and boundaries such as 66.66 and 66.67.
- Strangers, another center, an examiner's removal, a token replaced while an upload was arriving, and writes repeated under an idempotency key.
- Odd grade names, candidates such as `-`, `007` and `NULL`, NUL bytes, odd decimals, paths and queries, and pages of one item.
- Eight callers at once on two copies of the server, ending in the issue. A copy that was killed during a large ruling left the key and every grade as they were.
- Another program's update, `truncate` and repeatable-read write on an issued exam, which were all refused. An invalid stored layout gets 500, as the owner has accepted.
- A million sheets on 100 booklets of 500 questions with 10 options. A ruling that moved every grade took 92 s beside a preview, and uploads waited for it and were graded under it. A removal that waited got 503 after 30 s. The issue took 11 s.

## 2027-01-07, a second review, at e0ac9ed
Two more bugs were found. The code hasn't changed since the review above, so its bug is still open, and is worse than these.

### Bug: a center can keep the board from replacing its token, by uploading
**Input.** Set README.md's Physics exam and booklet X six times, as exams 1 to 6. Any center may upload to any exam that isn't issued.
1. With one center's token, run two loops for each exam. Each uploads 5,000 new candidates on X, again and again. It goes on when the center is full and gets 409 `too_many_sheets`.
2. A second later, the board sends `POST /accounts/:id/token` for that center.
3. With the old token, replace one of the center's sheets, and remove another.

**The right answer.** The board gets 201 once the uploads that were under way have ended, and the old token then gets 401. README.md says that this route "ends the account's last one". It's the board's only way to shut out a stolen token, so whoever holds that token mustn't be able to prevent it.

**What it did.** In 8 of 9 tries, the board waited 30 s and got 503, "it can't be done now", and **the old token stayed good.** That happened with the admin's token and with a board member's. In one run the board was refused three times in a row. Meanwhile 96 uploads were saved, and the old token took ANN from fail to pass. In another it blanked one sheet and removed another while the board was waiting. Once the uploads stopped, the replacement took 10 ms.

| Exams being uploaded to | The replacement |
|-|-|
| 1 or 2 | 201, in under 1 s |
| 3 or 4 | 201, in up to 17 s |
| 6 | 503 after 30 s, or once 201 after 27 s |

### Bug: some unmarkable sheets block the issue, and can be neither removed nor sent again
**Input.** On the Physics exam and booklet X, another program stores a sheet for a center, with the candidate `di`, the answers `A` and the grade fail. The board tries to issue, and gets 409 `unmarkable_sheet`, naming `di`. It then sends `DELETE /exams/1/sheets/di`.

**The right answer.** 204, after which the issue succeeds. README.md says of an unmarkable sheet that another program stored, "Its center can send it again, and it or the board can remove it."

**What it did.** The removal got 404, for the board and for the center, though a `GET` of the same path got 200. Sending the sheet again got 400 on `sheets[0].candidate`. So the exam can't be issued until the row is put right in the database. The same happened with the candidate `DI 2`, and with one of 33 letters.

### For the owner to decide
Each of these was tried, and follows from a rule or a gap that README.md or NOTES.md gives.
- **Should the issue refuse a candidate who's marked out of 0?** Another program withdrew the only question on booklet Z. The issue was refused for KIM's stale grade, and a ruling on another question got 409 `nothing_to_grade`. But the center could send KIM's blank sheet again. It was marked 0 out of 0, earned the best grade, and was issued as a pass.
- **Should an exam with no sheets be issued?** It was, as could happen with a mistyped id. That can't be undone, so its centers then got 409 for their uploads.
- **Should a ruling refuse a query that it doesn't know?** `POST …/ruling?dry_run=true` made the ruling. A preview with `booklet=X` was also accepted, though it has no such filter.
- **Should a copy from before the upgrade be kept from writing?** README.md says to stop it, and nothing checks that. One from before corrected keys was left running while a booklet was corrected. It graded a new sheet by the first layout, and issued that pass, whose marking is a fail. The new build had refused that issue.

### What else was tried, with nothing found
- Upgrades from the builds before corrected keys and before corrected layouts, with open and issued exams. The new copy was killed while it built its index, and two were then started at once. The sheets were unchanged, the index was rebuilt, and a repeated ruling got its first reply.
- A dump and a restore, after which an issued exam was still protected. So it was from another program that had a temporary table named `exam`.
- The database's connections ended during a ruling, and SIGTERM during another. Both left the key and every grade as they were.
- Twenty uploads that stalled partway through their bodies, which held up nobody and saved nothing. Repeated JSON fields and queries, and `HEAD` and `GET` on the issue.
- Two board members who replaced each other's tokens at once, 30 times. Just one succeeded each time.
- A board member's ruling and correction that each moved a million grades. Writes to another exam waited 2.2 s at most.
- Large uploads after Postgres had taken its statistics from a trial of 60 sheets, and 600 centers uploading at once, on up to 100 booklets of 500 questions. Then 16 analyses, previews and lists at once.
- Five million sheets of 200 questions. The analysis took 20 s, the issue 18 s, and a ruling that moved every grade 166 s of the 300 that it's allowed.
