#!/usr/bin/env python3
"""Takes a made-up exam through the built server, from uploads to issued grades, and compares each
answer with a plain model. One question is miskeyed, until the board corrects it.

Usage: cohort.py [CANDIDATES QUESTIONS], with PROGRAM, PORT and DATABASE_URL set. It needs psql.
"""
import collections, concurrent.futures, math, random, sys, time
from fractions import Fraction

from server import add_center, call, running_server, sql

CANDIDATES, QUESTIONS = map(int, sys.argv[1:]) if sys.argv[1:] else (100_000, 40)
PER_UPLOAD, PER_CENTER, BANDS, MISKEYED = 5000, 100_000, 5, 7
LETTERS = "ABCDEFGHIJ"
GRADES = {"A": "80", "B": "66.67", "C": "50", "D": "35.5", "U": "0"}
rng = random.Random(1)


def timed(label, work):
    start = time.monotonic()
    result = work()
    print(f"{label}: {time.monotonic() - start:.1f} s", flush=True)
    return result


# The exam. The last booklet leaves out a quarter of the questions.
options = [LETTERS[:rng.choice([4, 5, 10])] for _ in range(QUESTIONS)]
truth = [rng.choice(letters) for letters in options]
keys = list(truth)
keys[MISKEYED] = options[MISKEYED].replace(truth[MISKEYED], "")[0]
booklets = {
    code: [(at, "".join(rng.sample(options[at], len(options[at]))))
           for at in rng.sample(range(QUESTIONS), size)]
    for code, size in [("W", QUESTIONS), ("X", QUESTIONS), ("Y", QUESTIONS), ("Z", QUESTIONS * 3 // 4)]}


def make_pattern():
    """Returns a booklet, the answers as they're marked, and the choices in the common order."""
    code, skill = rng.choice(list(booklets)), rng.uniform(0.1, 0.95)
    chosen = {at: truth[at] if rng.random() < skill else rng.choice(options[at] + "-")
              for at, _ in booklets[code]}
    marks = ("-" if chosen[at] == "-" else LETTERS[order.index(chosen[at])] for at, order in booklets[code])
    return code, "".join(marks), chosen


# Many candidates share each pattern of answers, which keeps the model quick.
patterns = [make_pattern() for _ in range(997)]
weights = collections.Counter(number % len(patterns) for number in range(CANDIDATES))


def candidate(number):
    """Scatters the codes, so that sheets aren't stored in their order."""
    return f"{number * 2654435761 % 2**32:010}-{number:021}"


def model_grades(withdrawn=None, second=None):
    def grade(chosen):
        marks = [letter == keys[at] or (at, letter) == second for at, letter in chosen.items() if at != withdrawn]
        percent = Fraction(100 * sum(marks), len(marks))
        return next(name for name, least in GRADES.items() if percent >= Fraction(least))
    return [grade(chosen) for _, _, chosen in patterns]


def check_analysis(analysis):
    assert analysis["candidates"] == CANDIDATES
    totals = [sum(letter == keys[at] for at, letter in chosen.items()) for _, _, chosen in patterns]
    for at, shown in enumerate(analysis["questions"]):
        by_ability = collections.defaultdict(collections.Counter)
        for index, (_, _, chosen) in enumerate(patterns):
            if at in chosen:
                rest = totals[index] - (chosen[at] == keys[at])
                by_ability[1000 * rest // (len(chosen) - 1)][chosen[at]] += weights[index]

        received = sum(sum(counts.values()) for counts in by_ability.values())
        bands, abler = [collections.Counter() for _ in range(BANDS)], 0
        for ability in sorted(by_ability, reverse=True):
            bands[abler * BANDS // received].update(by_ability[ability])
            abler += sum(by_ability[ability].values())

        assert shown["received"] == received
        assert [(band["chose"], band["blanks"]) for band in shown["bands"]] == [
            ({letter: band[letter] for letter in options[at]}, band["-"]) for band in bands], at
        assert shown["flagged"] == (keys[at] != truth[at]), at


def check_moves(outcome, before, after):
    moves = collections.Counter()
    for index, pair in enumerate(zip(before, after)):
        if pair[0] != pair[1]:
            moves[pair] += weights[index]
    assert {(move["from"], move["to"]): move["candidates"] for move in outcome["moves"]} == moves
    assert (outcome["candidates"], outcome["moved"]) == (CANDIDATES, sum(moves.values()))
    rank = list(GRADES).index
    up = sum(count for (old, new), count in moves.items() if rank(new) < rank(old))
    assert (outcome["up"], outcome["down"]) == (up, sum(moves.values()) - up)


def check_stored(exam, expected):
    seen, after = 0, ""
    while after is not None:
        page = call("GET", f"{exam}/grades?after={after}")
        for item in page["items"]:
            assert item["grade"] == expected[int(item["candidate"][11:]) % len(patterns)], item
        seen, after = seen + len(page["items"]), page.get("next")
    assert seen == CANDIDATES


def sheets(numbers):
    return {"sheets": [
        {"candidate": candidate(number), "booklet": code, "answers": answers}
        for number in numbers for code, answers, _ in [patterns[number % len(patterns)]]]}


def run():
    exam = "/exams/%d" % call("POST", "/exams", {
        "title": "National", "bands": BANDS,
        "questions": [{"options": len(letters), "key": key} for letters, key in zip(options, keys)],
        "grades": [{"grade": name, "min_percent": float(least)} for name, least in GRADES.items()]})["id"]
    for code, items in booklets.items():
        printed = [{"question": at + 1, "options": order} for at, order in items]
        call("POST", f"{exam}/booklets", {"code": code, "questions": printed})

    centers = [add_center() for _ in range(math.ceil(CANDIDATES / PER_CENTER))]

    def upload(first):
        numbers = range(first, min(first + PER_UPLOAD, CANDIDATES))
        receipt = call("POST", f"{exam}/sheets", sheets(numbers), centers[first // PER_CENTER])
        assert receipt == {"added": len(numbers), "replaced": 0}

    with concurrent.futures.ThreadPoolExecutor(4) as pool:
        timed("uploads", lambda: list(pool.map(upload, range(0, CANDIDATES, PER_UPLOAD))))
    if CANDIDATES >= PER_CENTER:
        refusal = call("POST", f"{exam}/sheets", sheets([CANDIDATES]), centers[0], expect=[409])
        assert refusal["code"] == "too_many_sheets"

    check_analysis(timed("analysis", lambda: call("GET", f"{exam}/analysis")))

    question, right = f"{exam}/questions/{MISKEYED + 1}", truth[MISKEYED]
    as_set, accepted = model_grades(), model_grades(second=(MISKEYED, right))
    withdrawal = timed("preview", lambda: call("GET", f"{question}/preview?action=withdraw"))
    check_moves(withdrawal, as_set, model_grades(withdrawn=MISKEYED))
    check_moves(call("GET", f"{question}/preview?action=accept&option={right}"), as_set, accepted)
    check_stored(exam, as_set)

    ruling = timed("ruling", lambda: call("POST", f"{question}/ruling", {"action": "accept", "option": right}))
    check_moves(ruling, as_set, accepted)
    check_stored(exam, accepted)

    keys[MISKEYED] = right
    corrected = model_grades()
    rekey = timed("rekey", lambda: call("POST", f"{question}/ruling", {"action": "rekey", "option": right}))
    check_moves(rekey, accepted, corrected)
    check_analysis(call("GET", f"{exam}/analysis"))

    # Another program spoils one grade in a thousand, all through the cohort.
    sql("update sheet set grade = case grade when 'A' then 'B' else 'A' end where candidate like '%000'")
    stale = math.ceil(CANDIDATES / 1000)
    refusal = timed("refused issue", lambda: call("POST", f"{exam}/issue", expect=[409]))
    assert refusal["code"] == "stale_grades" and refusal["error"].startswith(f"{stale} "), refusal
    assert call("POST", f"{question}/ruling", {"action": "restore"})["moved"] == stale

    timed("issue", lambda: call("POST", f"{exam}/issue"))
    timed("listing the grades", lambda: check_stored(exam, corrected))


with running_server():
    run()
