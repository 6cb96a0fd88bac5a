#!/usr/bin/env python3
"""Times uploads of right answers against ones of wrong answers, as a center could to find the key.
For each kind of upload, it prints the widest gap that it can't rule out, with 99% confidence.

Usage: timing.py [ROUNDS [KIND...]], with PROGRAM and PORT set, and DATABASE_URL for an empty
database. It needs psql and a quiet machine, and its usual 200 rounds take about ten minutes.
"""
import itertools, math, pathlib, random, statistics, sys, time

sys.path.insert(0, str(pathlib.Path(__file__).resolve().parent.parent / "test"))
from server import add_booklet, add_center, add_exam, call, in_order, on_x, running_server, sit_readme_exam, sql

ROUNDS = int(sys.argv[1]) if sys.argv[1:] else 200
GUESSES = ["AAA", "BAA", "CAA"]
rng = random.Random(1)
leaks = []


def copies(answers, count=5000, first=0):
    return {f"T{at}": answers for at in range(first, first + count)}


def timed(exam, center, upload, status=200, code=None):
    start = time.perf_counter()
    reply = call("POST", f"{exam}/sheets", upload, center, expect=[status])
    took = time.perf_counter() - start
    assert code in (None, reply.get("code")), reply
    return took * 1000


def compare(steps, guesses, attempt, rounds=ROUNDS):
    """Each round tries the guesses in a random order. `attempt` returns a time for each step."""
    times = [{guess: attempt(guess) for guess in rng.sample(guesses, len(guesses))} for _ in range(rounds)]
    for (at, step), (one, other) in itertools.product(enumerate(steps), itertools.combinations(guesses, 2)):
        gaps = sorted(took[one][at] - took[other][at] for took in times)

        # With no leak, each is the slower one half of the time.
        spread = math.sqrt(rounds) / 2
        deviations = (sum(gap > 0 for gap in gaps) - rounds / 2) / spread
        beyond = max(0, math.floor(rounds / 2 - 2.58 * spread) - 1)
        print(f"{step}: {one} took {statistics.median(gaps):.2f} ms longer than {other}, "
              f"in {statistics.median(took[one][at] for took in times):.0f}, at {deviations:.1f} standard deviations. "
              f"The gap is under {max(-gaps[beyond], gaps[-1 - beyond]):.2f} ms", flush=True)
        if abs(deviations) >= 4:
            leaks.append(step)


def guess_and_blank(label, exam, center, guesses, blank):
    uploads, blanks = {name: on_x(copies(answers)) for name, answers in guesses.items()}, on_x(copies(blank))
    timed(exam, center, blanks)
    compare([label, f"{label}, blanked"], list(guesses),
            lambda guess: [timed(exam, center, uploads[guess]), timed(exam, center, blanks)])


def set_exam(questions, grades):
    """Every key is A, and the grades are 5% apart."""
    exam = add_exam([(4, "A")] * questions, {name: 95 - 5 * at for at, name in enumerate(grades)})
    add_booklet(exam, "X", in_order(questions, "ABCD"))
    return exam


def bad_sheet(center):
    """Its last sheet is too short, so nothing is saved."""
    exam = set_exam(40, [f"G{at}" for at in range(20)])
    uploads = {letter: on_x({**copies(letter * 40, 4999), "LAST": letter}) for letter in "AB"}
    compare(["bad sheet"], "AB", lambda letter: [timed(exam, center, uploads[letter], 400)], 20 * ROUNDS)


def saved(center):
    exam = sit_readme_exam(center)
    for label, grade in [("saved", "fail"), ("saved after a rekey", "pass")]:
        guess_and_blank(label, exam, center, {guess: guess for guess in GUESSES}, "---")
        timed(exam, center, on_x(copies("BAA")))
        shown = call("GET", f"{exam}/grades?limit=5")["items"][-1]
        assert (shown["candidate"], shown["grade"]) == ("T0", grade)
        if grade == "fail":
            call("POST", f"{exam}/questions/3/ruling", {"action": "rekey", "option": "A"})


def too_many(center):
    exam = sit_readme_exam(center)
    for first in range(0, 99_996, 5000):
        timed(exam, center, on_x(copies("---", min(5000, 99_996 - first), first)))

    uploads = {guess: on_x({**copies(guess, 4999), "NEW": guess}) for guess in GUESSES}
    compare(["too many"], GUESSES, lambda guess: [timed(exam, center, uploads[guess], 409, "too_many_sheets")])
    assert sql(f"select count(*), count(*) filter (where answers = '---') from sheet "
               f"where exam_id = {exam.split('/')[2]}") == "100000|99996\n"


def extreme(center):
    """The most questions and grades. The best grade has the shortest name, and the worst the longest."""
    exam = set_exam(500, ["A"] + [f"G{at}" for at in range(18)] + ["\N{ORANGE BOOK}" * 20])
    sql("analyze boundary")
    guess_and_blank("extreme", exam, center, {letter: letter * 500 for letter in "AB"}, "-" * 500)


def logged(center):
    """Counts the bytes of Postgres's log, which are fewer if a replaced row stays on its page and
    ends as it did. That's too quick to time, and is only exact if nothing else is using Postgres."""
    exam, blank = set_exam(500, [f"G{at:02}" for at in range(20)]), "-" * 500
    timed(exam, center, on_x(copies(blank)))
    sql(f"delete from sheet where exam_id = {exam.split('/')[2]} and candidate not like '%0'")
    sql("vacuum sheet")

    def bytes_for(answers):
        start = sql("select pg_current_wal_insert_lsn()").strip()
        timed(exam, center, on_x({f"T{at}": answers for at in range(0, 5000, 10)}))
        count = int(sql(f"select pg_current_wal_insert_lsn() - '{start}'"))
        timed(exam, center, on_x({f"T{at}": blank for at in range(0, 5000, 10)}))
        return count

    right, wrong = (statistics.median(bytes_for(letter * 25 + blank[25:]) for _ in range(9)) for letter in "AB")
    print(f"logged: {right} bytes for A, and {wrong} for B", flush=True)
    if abs(right - wrong) > right / 100:
        leaks.append("logged")


with running_server():
    for kind in [bad_sheet, saved, too_many, extreme, logged]:
        if kind.__name__ in sys.argv[2:] or not sys.argv[2:]:
            kind(add_center())

assert not leaks, sorted(set(leaks))
