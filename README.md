# Exam question analysis

This is an HTTP service that helps an examination board find faulty questions in a multiple-choice exam before it issues the grades. It keeps its data in Postgres.

Test centers upload their candidates' answers, from booklets whose questions and options are shuffled. The service divides the candidates into bands by ability, and flags a question if the top band prefers a wrong option to the key. Examiners preview how many grades would move if that question were withdrawn, a second answer accepted or its key corrected. The board then makes its ruling, corrects any booklet that was entered wrongly, and issues the grades.

The examples below take one exam through all of that. Run them in order, in one shell, on an empty database. Later sections say [what's proved](#whats-proved) and [what's only tested](#whats-only-tested), and NOTES.md has the finer rules.

## Starting the server

The server needs Postgres 14 or later, and the examples need curl 7.82 or later. These commands build it, start it on a development database in data/, and wait until it's listening:

```sh
stet build
export ADMIN_TOKEN=$(openssl rand -hex 16)
kit/bin/with-database tmp/main &
until curl -s "127.0.0.1:${PORT:-8080}/healthz"; do sleep 1; done
```

`ADMIN_TOKEN` is the board's first token, and has to have at least 16 bytes. The server also reads `DATABASE_URL`, `HOST` and `PORT`. For production, `stet release` writes the build to ship.

## From answer sheets to issued grades

Each example calls this function, with a token and a path:

```sh
api() { token=$1 route=$2; shift 2; curl -s "127.0.0.1:${PORT:-8080}$route" -H "Authorization: Bearer $token" "$@"; echo; }
```

### 1. Set an exam and a booklet

The board sets the exam's keys and grades, and then describes each booklet. Booklet X prints the exam's question 3 first, with the exam's option C as its A.

```sh
api $ADMIN_TOKEN /exams --json '{"title": "Physics", "bands": 2,
  "questions": [{"options": 3, "key": "A"}, {"options": 3, "key": "B"}, {"options": 3, "key": "C"}],
  "grades": [{"grade": "pass", "min_percent": 70}, {"grade": "fail", "min_percent": 0}]}'
api $ADMIN_TOKEN /exams/1/booklets --json '{"code": "X", "questions": [
  {"question": 3, "options": "CAB"}, {"question": 1, "options": "ABC"}, {"question": 2, "options": "BCA"}]}'
```

### 2. Upload the sheets

The board gives a test center an account and a token. The center sends the answers as they were marked on the booklet, with `-` for a blank.

```sh
api $ADMIN_TOKEN /accounts --json '{"name": "North", "role": "center"}'
CENTER=$(api $ADMIN_TOKEN /accounts/2/token -X POST | cut -d'"' -f4)
api $CENTER /exams/1/sheets --json '{"sheets": [
  {"candidate": "ANN", "booklet": "X", "answers": "BAA"}, {"candidate": "BO", "booklet": "X", "answers": "BAA"},
  {"candidate": "CY", "booklet": "X", "answers": "AAA"}, {"candidate": "DI", "booklet": "X", "answers": "A-B"}]}'
```

### 3. Find a faulty question, and rule on it

The analysis flags question 3, since its top band prefers A to the key. The preview then shows what accepting A as a second answer would do, and changes nothing.

```sh
api $ADMIN_TOKEN '/exams/1/analysis?flagged=true'
api $ADMIN_TOKEN '/exams/1/questions/3/preview?action=accept&option=A'
```

Two candidates would go up:

```json
{"candidates": 4, "moved": 2, "up": 2, "down": 0, "moves": [{"from": "fail", "to": "pass", "candidates": 2}]}
```

The board makes that ruling, which regrades everyone:

```sh
api $ADMIN_TOKEN /exams/1/questions/3/ruling --json '{"action": "accept", "option": "A"}'
```

If the key C had been a typing mistake, the action would be `rekey` in place of `accept`. Then A alone would earn the mark, as if the exam had been set with it. The action `withdraw` takes the question out of the marking, and `restore` undoes a withdrawal or a second answer.

### 4. Find a slip in a booklet, and correct it

One mistyped line in a layout mismarks everyone who sat that booklet, and the other booklets can outvote it in the analysis. Here booklet Y is entered with `BCA` for question 1, which was really printed as `CAB`:

```sh
api $ADMIN_TOKEN /exams/1/booklets --json '{"code": "Y", "questions": [
  {"question": 2, "options": "ABC"}, {"question": 1, "options": "BCA"}, {"question": 3, "options": "ABC"}]}'
api $CENTER /exams/1/sheets --json '{"sheets": [
  {"candidate": "ED", "booklet": "Y", "answers": "BBC"}, {"candidate": "FAY", "booklet": "Y", "answers": "BBC"},
  {"candidate": "GUS", "booklet": "Y", "answers": "BCC"}, {"candidate": "HAL", "booklet": "Y", "answers": "AAA"}]}'
api $ADMIN_TOKEN '/exams/1/analysis?flagged=true'
```

The analysis of the whole exam flags nothing:

```json
{"candidates": 8, "questions": []}
```

So check every booklet by itself, and then look at the table of one that's flagged:

```sh
api $ADMIN_TOKEN /exams/1/booklet-flags
api $ADMIN_TOKEN '/exams/1/analysis?booklet=Y&flagged=true'
```

The first reply says that on Y the top band prefers C on question 1, which is printed second. Its letters are the exam's, and not the booklet's.

```json
{"items": [
  {"code": "X", "candidates": 4, "flagged": []},
  {"code": "Y", "candidates": 4, "flagged": [{"position": 2, "question": 1, "preferred_to_key": ["C"]}]}]}
```

A question that's flagged on one booklet alone suggests a slip, and one that's flagged on most suggests a faulty question or key. **A booklet with few candidates can be flagged by chance,** since its top band may be only one or two people. So look at its `candidates`, and compare the layout with a printed copy before you correct it.

To correct it, send the whole layout as it was printed. The correction regrades Y's sheets, so no center has to send them again.

```sh
LAYOUT='{"questions": [
  {"question": 2, "options": "ABC"}, {"question": 1, "options": "CAB"}, {"question": 3, "options": "ABC"}]}'
api $ADMIN_TOKEN /exams/1/booklets/Y/preview --json "$LAYOUT"
api $ADMIN_TOKEN /exams/1/booklets/Y/correction --json "$LAYOUT"
```

Both replies say that two candidates go up and one goes down:

```json
{"candidates": 4, "moved": 3, "up": 2, "down": 1, "moves": [
  {"from": "pass", "to": "fail", "candidates": 1}, {"from": "fail", "to": "pass", "candidates": 2}]}
```

### 5. Look up a sheet

A center can look up a sheet of its own, and an examiner anyone's, before or after the issue. An examiner can also ask how it was marked:

```sh
api $CENTER /exams/1/sheets/DI
api $ADMIN_TOKEN '/exams/1/sheets/DI?marked=true'
```

The second reply is the first with `marking` added:

```json
{"candidate": "DI", "center_id": 2, "booklet": "X", "answers": "A-B",
 "marking": {"mark": 1, "out_of": 3, "grade": "fail", "questions": [
   {"position": 1, "question": 3, "chose": "C", "result": "right"},
   {"position": 2, "question": 1, "chose": "-", "result": "blank"},
   {"position": 3, "question": 2, "chose": "C", "result": "wrong"}]}}
```

The marking goes by the layout, keys and rulings in force. `answers` has the booklet's letters and `chose` the exam's, so DI's first answer, A, is the exam's C. An accepted second answer is `right`. A withdrawn question is `withdrawn` whatever was chosen, and counts in neither `mark` nor `out_of`. A center that asks for a marking gets 403, even after the issue, since it would give away the key.

### 6. Issue the grades

The issue checks every stored grade, and makes them final. It can't be undone, so it comes last. The center can then see its candidates' grades, and ANN, BO, CY, ED and FAY have passed.

```sh
api $ADMIN_TOKEN /exams/1/issue -X POST
api $CENTER /exams/1/grades
```

## Routes

An account's role is `center`, `examiner` or `board`. The board may do all that an examiner may.

| Route | Who | What it does |
|-|-|-|
| `POST /accounts`, `GET /accounts` | board | Adds or lists accounts |
| `POST /accounts/:id/token` | board | Gives out a token, and ends the account's last one. Account 1's is only replaced by changing `ADMIN_TOKEN` |
| `POST /exams` | board | Sets up to 500 questions of 2 to 10 options, 2 to 20 grades, and 2 to 10 bands (5 by default) |
| `GET /exams` | everyone | Lists titles, and when grades were issued |
| `GET /exams/:id` | examiner | Shows the keys, rulings and grade boundaries. Here and in the analysis, `key` is the one in force, and `key_as_set` the one that the exam was created with |
| `POST /exams/:id/booklets` | board | Adds one of up to 100 booklets |
| `GET /exams/:id/booklets` | examiner | Lists them. `questions` is the layout in force, and `questions_as_set` the one first entered |
| `POST /exams/:id/booklets/:code/preview` | examiner | Counts the booklet's grades that would move if its layout were these `questions` |
| `POST /exams/:id/booklets/:code/correction` | board | Takes the same, puts that layout in force, and regrades the booklet's sheets |
| `POST /exams/:id/sheets` | center | Saves up to 5,000 sheets, all or none. A center may have 100,000 in an exam |
| `GET /exams/:id/sheets` | center (its own), examiner | Lists the sheets as they were sent |
| `GET /exams/:id/sheets/:candidate` | center (its own), examiner | Shows one sheet as it's listed. With `?marked=true`, an examiner also sees how it was marked |
| `DELETE /exams/:id/sheets/:candidate` | center (its own), board | Removes a sheet, whether or not it's markable |
| `GET /exams/:id/analysis` | examiner | Tabulates each question, or with `?flagged=true` the suspicious ones. Band 1 is the ablest. With `?booklet=CODE`, it counts only that booklet's sheets |
| `GET /exams/:id/booklet-flags` | examiner | Lists, for each booklet, the questions that its own analysis flags, in printed order |
| `GET /exams/:id/questions/:number/preview` | examiner | Counts the grades that would move. `action` is `withdraw`, `restore`, or with an `option` either `accept` or `rekey` |
| `POST /exams/:id/questions/:number/ruling` | board | Takes the same fields as JSON, and regrades |
| `GET /exams/:id/grades` | center (its own, once issued), examiner | Lists the stored grades |
| `POST /exams/:id/issue` | board | Checks every stored grade, and makes them final |

No write takes a query, so one that has any gets 400 with the code `unexpected_query`, and changes nothing. There's no dry run but a preview. The issue, a removal and a token's replacement take no body either, and get 400 `unexpected_body` for any but an empty JSON object. Reads and previews ignore a query that they don't know.

A long list has a `next`, which is passed back as `?after=`. A refusal has an `error`, and often a `code` or the `field` at fault.

## Mending a refused issue

The issue is refused if another program has left a grade, a sheet or a booklet wrong in the database. A refusal changes nothing, and its `code` says what to mend. Another program's write to an exam that's being issued waits for the outcome, and is refused if the grades were issued.

### `stale_grades`

A stored grade is stale if it no longer follows from its sheet and the layout, keys and rulings in force. The issue then gets 409 with the code `stale_grades` and the number of such grades. To mend them:
1. Check the keys, rulings and boundaries in `GET /exams/:id`, and the layouts in the list of booklets, since one of those may be what was changed. So may a sheet, which its center can send again.
2. Make any ruling, since each regrades everyone. To change nothing else, make `restore` on a question that has no withdrawal or second answer, or repeat a `withdraw` or an `accept` that's in force. Its preview shows how the grades would move.
3. Issue again.

### `unmarkable_sheet`

A stored sheet that doesn't fit its booklet, by its number of answers or a letter that isn't printed, gets 409 with the code `unmarkable_sheet` from any request that has to mark it. The `error` names one such candidate, and nothing changes. That happens if a proposed layout doesn't fit the sheets, or if another program stored the sheet. Its center can send it again, and it or the board can remove it.

A removal goes by the exact name that's stored, percent-encoded, even one such as `di` or `DI 2` that an upload would refuse. A sheet whose name a path can't carry must be put right in the database, by deleting its row. Such a name is an empty one, one with a slash unless that reaches the server as `%2F`, or one with an ASCII control character. So is `.` or `..`, alone or set off by `/`, `\` or `;`, since that could be read as another path.

### `nothing_to_grade`

While any booklet has only withdrawn questions, its sheets would be marked out of 0. So the issue gets 409 with the code `nothing_to_grade`, ahead of `unmarkable_sheet` and `stale_grades`. To mend it, find the booklet from `GET /exams/:id` and the list of booklets. Make `restore` on one of its questions, which regrades everyone, or correct its layout if that's what's wrong. Then issue again. A ruling is refused unless it leaves every booklet with a question. So if several have none and no question is on them all, first clear `is_withdrawn` in the database on a question of each but one.

### A 500 for an invalid booklet

A stored layout that isn't valid, such as one with an option twice, must be put right in the database, since a correction can't replace it. Only another program can store one. Until it's put right, the exam's uploads, analyses, previews, rulings, corrections and issue get 500, and so does the marking of a sheet on that booklet.

The same goes for a booklet that another program stores under a code that the service would refuse, such as `x`, and the exam's list of booklets then gets 500 too. A code can't be updated, so delete that booklet's row and any sheets on it, and enter them again.

## How long requests take

An analysis, `booklet-flags`, a ruling, its preview and the issue each read every sheet. For a million candidates on 100 booklets of 200 questions they took 6 to 15 seconds on four cores. With 500 questions `booklet-flags` took 15, and the analysis 29. A request about one booklet reads only its sheets, and took at most half a second for 10,000 or so. A lookup reads one sheet and at most one booklet, and took 4 ms with its marking. A correction that moved a million grades took 46 seconds, which is about what a ruling does.

Uploads to an exam wait while a ruling, a correction or its issue runs. Each copy of the server runs four analyses, `booklet-flags` or previews at once and eight writes to exams, two of them to any one exam. The rest wait without a connection to the database, and get 503 if their time runs out. So keep `SQL_POOL` at its default of 16 or more.

## Upgrading

The server runs any new migrations as it starts. When you upgrade from a build that couldn't correct a key or a booklet, stop its copies before you correct one, since they mark by what was first entered. Such a build won't start on the upgraded database.

## What's proved

`stet prove` proves the statements in this section. They hold for the functions that compute the answers, on every input. The proofs stop at the database and at JSON: they take the rows that were read as given, and don't see what a statement does. That the handlers join those functions up rightly, such as by adding each batch of sheets once, is only tested, except where it says so below.

**Booklets and marking**
- A booklet's layout is valid just when each of its questions is a different one of the exam's, and lists each of that question's options once. So every option has a letter that chooses it, and no sheet chooses an option that its question doesn't have.
- Each answer is mapped to the question and option that its booklet printed there, and any other question counts as not received. Answers are refused just when their number is wrong, or one is neither a printed letter nor a blank.
- A score counts the right answers among the received questions that aren't withdrawn, and a grade is the best one whose boundary it reaches. That's the grade that is worked out for an uploaded sheet.
- Nobody is marked out of 0 while their booklet has a question that isn't withdrawn, and a ruling is refused if it would leave a booklet without one. A new booklet is only saved after that check has passed. It's only tested that the layout which is saved is the one that was checked.
- Among scores that aren't out of 0, a smaller share never earns a better grade. Full marks earn the best, and no marks the worst.

**Analysis**
- Each candidate who's tallied is counted once for each question that they received, at an ability that leaves that question out. A band holds just the abilities that NOTES.md says, and the top one has at least its share of the candidates.
- Over all bands, a question's option counts plus blanks equal the candidates who received it. Its table has each band's count under the right letter. That the table's columns add up is proved if no option beyond the question's was counted, and that link to the booklets is only tested.
- Over all bands, a question's count of each option and of blanks is the number of tallied candidates who gave it, whoever else was tallied. That's why the booklets' counts add up to the whole exam's. That each sheet is read under its own booklet and no other is only tested.
- A question is flagged just when more of its top band chose some option than chose each accepted one. Which options are then named in `preferred_to_key` is only tested, both in the analysis and in `booklet-flags`.
- A booklet's `flagged` lists just the questions that are flagged among the sheets that were read for it, once each and in printed order, with their positions and numbers.

**Previews and rulings**
- The ruling that's tried is the one that was asked for, on that question alone. A `rekey` leaves the question just as if it had been set with that key, and no other action changes the key in force. Saving that key and loading it again are only tested.
- `candidates`, `moved`, `up`, `down` and `moves` are exact counts over the sheets that were read, from each one's stored grade and the grade that it earns under the ruling. A ruling picks out just the candidates whose grade differs, each with the new one. Reading every sheet once, and saving those grades, are only tested.
- On a question with no withdrawal or second answer, accepting one lowers no grade. Correcting a key never lowers the grade of someone who chose the new one, and never raises anyone else's. Withdrawing a question never lowers the grade of someone who didn't earn its mark, and no ruling moves someone who didn't receive the question. All of this is about the grade that a sheet earns. A stored grade that's stale can move either way, since any ruling mends it.
- The compiler checks that a handler which writes an exam's sheets, booklets or rulings is given the exam's lock before it begins. An upload, a new booklet, a ruling, a correction and the issue are proved to load that same exam. That the lock makes them take turns is only tested.
- The compiler checks that a preview writes nothing to the database.

**Correcting a booklet**
- A layout passes its check just when it's valid and has a question that isn't withdrawn. It's the same check for a new booklet, a correction and its preview. A sheet that doesn't fit is refused later, as it's read.
- A correction and its preview try the layout that was sent, and count as a ruling does. It's only tested that they mark by the keys, rulings and boundaries in force. The compiler checks that this preview writes nothing either.
- A correction only saves the layout that was sent and checked, and doesn't succeed without regrading. Storing that layout, loading it again and finding the booklet's sheets are only tested. So it's only tested that everything afterward is as if the booklet had been entered that way.

**Looking up a sheet**
- A marking's `mark`, `out_of` and `grade` are the score and the grade that an upload or a ruling works out from the same answers, layout, keys and rulings. It can be made just when the answers fit the booklet.
- It has an entry for each printed question, in order, with its position, its number and the exam's letter for what was chosen. An entry is `withdrawn` just when its question is. Otherwise it's `right` just when it earns a mark, and `blank` just when it was left blank.
- `mark` is the number of entries that are `right`, and `out_of` the number that aren't `withdrawn`.
- A reply has a marking just when one was asked for, and never if the caller is a center. It's made from the answers in that reply, and from the exam and the booklet that were loaded for them. Finding the sheet among the caller's, and loading what's in force at that same moment, are only tested.
- The compiler checks that a lookup writes nothing to the database.

**The issue**
- Every booklet that the issue, a ruling or a correction marks by has a question that isn't withdrawn, so none of them marks a sheet out of 0.
- The grades are checked on every issue, which only succeeds if none was found stale. That count is the `moved` of a preview, under the keys, rulings and boundaries that were loaded, once no batch of sheets is left. That the batches hold every sheet, that a refusal changes nothing, and that no other program can write meanwhile, are only tested.

**Secrets**
- Whether a sheet is refused for its booklet or its answers, and in what words, doesn't depend on the keys, rulings or boundaries.
- No sheet is marked until the whole upload has passed its checks: of every sheet's booklet and answers, for another center's candidate, and of the center's limit of 100,000 sheets. So a refusal can't be timed to find how right the answers were. That the last two checks refuse just the uploads that they should is only tested.
- The rest of what a center is told is only tested, and so is the time that it takes, as below.

## What the database checks on every write

These also hold for other programs, unless they alter the schema or turn its triggers off. src/database.tests and test/removed_boundary.py send statements that would break them.
- A candidate has one sheet in an exam, and it never moves to another exam, candidate or center.
- A question's options and its key as set, a boundary, and a booklet's code and layout as set are never updated.
- A corrected key is one of its question's options, and a second answer is never the key in force.
- A stored grade is one of its exam's, and a boundary can't be removed while a sheet has its grade. Remove one at read committed. At repeatable read or serializable every removal is refused, even if no sheet has that grade, since the remover wouldn't see a sheet that's newer than its snapshot.
- Once an exam is issued, none of its sheets, grades, questions, corrected keys, rulings, boundaries, booklets or corrected layouts is added, changed or removed, and it can't be opened again.
- No token is stored for account 1, whose token is `ADMIN_TOKEN`.

The database doesn't check that a grade is the right one for its sheet, so another program could store a wrong one before the issue. Until then it could also change a sheet's answers, a layout, a key or a ruling. The issue is refused if that leaves a grade stale, but it can't tell who made a change that the grades agree with.

## What's only tested

`stet test --scripts` runs the tests in src/ and the scripts in test/. Those in slow/ are run by hand, and each says what it needs.

- **Stored grades follow from the sheets, layouts, keys and rulings.** src/history.tests takes two exams through drawn histories of uploads, replacements, removals, booklets, previews, rulings, corrected keys and layouts, restarts and the issue. It compares each reply, every stored grade and a sheet's marking with a plain model, and then the analysis of the whole and of each booklet, and `booklet-flags`. Other tests lose a reply during an upload, and inject faults and crashes into a ruling and a correction.
- **No stale grade is issued.** src/history.tests also draws another program's changes to grades, sheets, layouts, keys, rulings and boundaries, and compares the issue's refusal and count with the model's. src/database.tests writes to an exam, and works on another, while its issue is under way. src/unmarkable.tests stores sheets that can't be marked.
- **Requests that overlap take turns.** src/races.tests races a ruling against the issue, a new booklet, a replaced sheet, a preview and another ruling, and a corrected key against a withdrawal and an upload. It races a booklet's correction against an upload, a ruling, a preview, a lookup and the issue. The gate tries about 16 orders of each, and `stet test --for 5m` tries more.
- **Slow requests leave room for the others.** src/routes.tests holds up crowds of each kind of write, analysis and preview.
- **A center's replies say nothing that they shouldn't.** src/secrets.tests plays a scene with different keys and boundaries, a corrected key and layout and rulings, or answers on another center's sheet, and every reply to the center has to be the same. src/main.tests calls every route as each kind of caller.
- **An upload's time doesn't give away its grades.** test/same_work.py checks that Postgres searches, reads and writes just as many rows, of the same sizes, for a center's uploads, removals and reads, whatever the keys and rulings are. slow/timing.py times right answers against wrong ones, as the next section shows.
- **A replaced token saves nothing.** src/accounts.tests replaces one while a request to each route is arriving, and while each write to an exam waits for its lock.
- **A center can't keep its token from being replaced.** src/accounts.tests holds up a center's write at each table, and test/stolen_token.py keeps uploading to six exams. The board has five seconds in both, and took under 0.1.
- **No write ignores a query or a body.** src/routes.tests sends both to every route that writes.
- **A stored sheet can be removed by its name.** src/removal.tests draws odd names.
- **The examples above run as they're shown.** test/readme.py runs them in order, and compares the replies.
- **The right rows are read and saved, and the right JSON is sent.** test/cohort.py also compares the built server with a plain model on 100,000 candidates, and slow/national.sh on a million. Both need psql. test/new_exam.py counts the rows that large requests and lookups read before Postgres has statistics for an exam, and test/largest_booklets.py corrects and lists 100 booklets of 500 questions, and looks up a marking on each.

## How small a gap in an upload's time is ruled out

`slow/timing.py 500` sent each guess 500 times, on 5,000 sheets at a time and in a random order, over the loopback address on four cores. No guess was slower than another by more than chance. With 99% confidence, the median gap between any two is under:

| Upload | It took | The gap is under |
|-|-|-|
| Saved on the Physics exam, or blanked again, before or after a `rekey` | 160 ms | 4.3 ms |
| The same with 500 questions, and 20 grades whose names have 1 to 80 bytes, with no `rekey` | 275 ms | 5.3 ms |
| Refused with `too_many_sheets` | 60 ms | 0.9 ms |
| Refused for a bad sheet, in 10,000 tries | 5 ms | 0.03 ms |

So that's about a microsecond for each sheet that's saved. **A smaller gap isn't ruled out,** and centers aren't limited by rate, so one could take more samples than this did. What's known to remain is that a longer name for a grade takes slightly longer to copy and compare. Names of one length avoid that.

Each sheet's row is padded to the exam's longest name for a grade. One that an earlier build or another program stored isn't, until it's replaced or its grade moves. An upload also waits while a ruling or a correction runs, and those take longer the more grades they move.
