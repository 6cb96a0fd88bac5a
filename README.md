# Exam question analysis

An HTTP service on Postgres for an examination board. Test centers upload answers from shuffled booklets. Examiners see who chose each option by ability band, which questions look faulty, and how many grades would move if one were withdrawn or a second answer accepted. The board then rules on those questions and issues the grades. NOTES.md has the finer rules, and the questions that the spec leaves open.

## Running it

It needs Postgres 14 or later. `stet build` writes tmp/main, and `stet release` writes a build for production. The server reads `ADMIN_TOKEN` (the board's first token, of at least 16 bytes), `DATABASE_URL`, `HOST` and `PORT`. This runs it on a development database:

    export ADMIN_TOKEN=$(openssl rand -hex 16)
    kit/bin/with-database tmp/main &

Once it's listening, set an exam and a booklet:

    api() { token=$1 path=$2; shift 2; curl -s "127.0.0.1:8080$path" -H "Authorization: Bearer $token" "$@"; echo; }

    api $ADMIN_TOKEN /exams --json '{"title": "Physics", "bands": 2,
      "questions": [{"options": 3, "key": "A"}, {"options": 3, "key": "B"}, {"options": 3, "key": "C"}],
      "grades": [{"grade": "pass", "min_percent": 70}, {"grade": "fail", "min_percent": 0}]}'
    api $ADMIN_TOKEN /exams/1/booklets --json '{"code": "X", "questions": [
      {"question": 3, "options": "CAB"}, {"question": 1, "options": "ABC"}, {"question": 2, "options": "BCA"}]}'

Booklet X prints the exam's question 3 first, with the exam's option C as its A. A center sends answers as they were marked, with `-` for a blank:

    api $ADMIN_TOKEN /accounts --json '{"name": "North", "role": "center"}'
    CENTER=$(api $ADMIN_TOKEN /accounts/2/token -X POST | cut -d'"' -f4)
    api $CENTER /exams/1/sheets --json '{"sheets": [
      {"candidate": "ANN", "booklet": "X", "answers": "BAA"}, {"candidate": "BO", "booklet": "X", "answers": "BAA"},
      {"candidate": "CY", "booklet": "X", "answers": "AAA"}, {"candidate": "DI", "booklet": "X", "answers": "A-B"}]}'

Question 3 is flagged, since the top band prefers A. Accepting that would lift two candidates:

    api $ADMIN_TOKEN '/exams/1/analysis?flagged=true'
    api $ADMIN_TOKEN '/exams/1/questions/3/preview?action=accept&option=A'
    api $ADMIN_TOKEN /exams/1/questions/3/ruling --json '{"action": "accept", "option": "A"}'
    api $ADMIN_TOKEN /exams/1/issue -X POST
    api $CENTER /exams/1/grades

## Routes

An account's role is `center`, `examiner` or `board`. The board may do all that an examiner may.

| Route | Who | What it does |
|-|-|-|
| `POST /accounts`, `GET /accounts` | board | Adds or lists accounts |
| `POST /accounts/:id/token` | board | Gives out a token, and ends the account's last one |
| `POST /exams` | board | Sets up to 500 questions of 2 to 10 options, 2 to 20 grades, and 2 to 10 bands (5 by default) |
| `GET /exams` | everyone | Lists titles, and when grades were issued |
| `GET /exams/:id` | examiner | Shows the keys, rulings and grade boundaries |
| `POST /exams/:id/booklets` | board | Adds one of up to 100 booklets |
| `GET /exams/:id/booklets` | examiner | Lists them |
| `POST /exams/:id/sheets` | center | Saves up to 5,000 sheets, all or none. A center may have 100,000 in an exam |
| `GET /exams/:id/sheets` | center (its own), examiner | Lists the sheets as they were sent |
| `DELETE /exams/:id/sheets/:candidate` | center (its own), board | Removes a sheet |
| `GET /exams/:id/analysis` | examiner | Tabulates each question, or with `?flagged=true` the suspicious ones. Band 1 is the ablest |
| `GET /exams/:id/questions/:number/preview` | examiner | Counts the grades that would move. `action` is `withdraw`, `accept` with an `option`, or `restore` |
| `POST /exams/:id/questions/:number/ruling` | board | Takes the same fields as JSON, and regrades |
| `GET /exams/:id/grades` | center (its own, once issued), examiner | Lists the stored grades |
| `POST /exams/:id/issue` | board | Makes the grades final |

A long list has a `next`, which is passed back as `?after=`. A refusal has an `error`, and often a `code` or the `field` at fault.

An analysis, a preview and a ruling each read every sheet. For a million candidates and 200 questions they took 5 to 8 seconds on four cores, and with 500 questions the analysis took 26. Uploads to an exam wait while a ruling on it runs.

## What's proved

These hold for the functions that compute the answers, on every input:
- Each answer is mapped to the question and option that its booklet printed there, and any other question counts as not received. Answers are refused just when their number is wrong, or one is neither a printed letter nor a blank.
- A score counts the right answers among the received questions that aren't withdrawn, and a grade is the best one whose boundary it reaches.
- Each candidate is counted once for each question that they received, at an ability that leaves that question out. A band holds just the abilities that NOTES.md says, and the top one has at least its share of the candidates.
- Over all bands, a question's option counts plus blanks equal the candidates who received it.
- A question is flagged just when more of its top band chose some option than chose each accepted one.
- On a question with no ruling, accepting a second answer lowers no grade. Withdrawing a question never lowers the grade of someone who didn't earn its mark, and no ruling moves someone who didn't receive the question.

The compiler also checks that a preview writes nothing to the database.

## What's only tested, or checked as it runs

- **Tested:** reading and saving rows, refusing a booklet that isn't a true shuffle, the JSON replies, adding up a preview's moves, and who may see or change what. So is that stored grades follow the rulings, through crashes and simultaneous uploads. test/cohort.py compares the built server with a plain model on 100,000 candidates, and slow/national.sh on a million.
- **Checked by the database on every write:** a candidate has one sheet in an exam, and an issued grade is never added to, changed or removed.
