#!/usr/bin/env python3
"""Takes a made-up exam through the built server, from uploads to issued grades, and compares each
answer with a plain model. One question is miskeyed, until the board corrects it. Later a booklet
is given a wrong layout, which is found and corrected.

Usage: cohort.py [CANDIDATES QUESTIONS BOOKLETS], with PROGRAM, PORT and DATABASE_URL set. It needs psql.
"""
import collections, concurrent.futures, math, random, sys, time
from fractions import Fraction

from server import add_booklet, add_center, add_exam, call, printed, running_server, sql

CANDIDATES, QUESTIONS, BOOKLETS = map(int, sys.argv[1:]) if sys.argv[1:] else (100_000, 40, 4)
PER_UPLOAD, PER_CENTER, BANDS, MISKEYED = 5000, 100_000, 5, 7
LETTERS = "ABCDEFGHIJ"
GRADES = {"A": "80", "B": "66.67", "C": "50", "D": "35.5", "U": "0"}
rng = random.Random(1)


def timed(label, work):
    start = time.monotonic()
    result = work()
    print(f"{label}: {time.monotonic() - start:.1f} s", flush=True)
    return result


# The exam. The last booklet leaves out a quarter of the questions.
options = [LETTERS[:rng.choice([4, 5, 10])] for _ in range(QUESTIONS)]
truth = [rng.choice(letters) for letters in options]
keys = list(truth)
keys[MISKEYED] = options[MISKEYED].replace(truth[MISKEYED], "")[0]
booklets = {
    code: [(at, "".join(rng.sample(options[at], len(options[at]))))
           for at in rng.sample(range(QUESTIONS), size)]
    for code, size in [(f"B{at:03}", QUESTIONS) for at in range(BOOKLETS - 1)] + [("Z", QUESTIONS * 3 // 4)]}


def make_pattern():
    """Returns a booklet, the answers as they're marked, and the choices in the common order."""
    code, skill = rng.choice(list(booklets)), rng.uniform(0.1, 0.95)
    chosen = {at: truth[at] if rng.random() < skill else rng.choice(options[at] + "-")
              for at, _ in booklets[code]}
    marks = ("-" if chosen[at] == "-" else LETTERS[order.index(chosen[at])] for at, order in booklets[code])
    return code, "".join(marks), chosen


# Many candidates share each pattern of answers, which keeps the model quick.
patterns = [make_pattern() for _ in range(997)]
weights = collections.Counter(number % len(patterns) for number in range(CANDIDATES))


def candidate(number):
    """Scatters the codes, so that sheets aren't stored in their order."""
    return f"{number * 2654435761 % 2**32:010}-{number:021}"


def model_grades(withdrawn=None, second=None):
    def grade(chosen):
        marks = [letter == keys[at] or (at, letter) == second for at, letter in chosen.items() if at != withdrawn]
        percent = Fraction(100 * sum(marks), len(marks))
        return next(name for name, least in GRADES.items() if percent >= Fraction(least))
    return [grade(chosen) for _, _, chosen in patterns]


def sitters(booklet=None):
    """Returns the choices and the weight of each pattern on that booklet, or on any."""
    return [(chosen, weights[index]) for index, (code, _, chosen) in enumerate(patterns) if booklet in (None, code)]


def head_count(booklet=None):
    return sum(weight for _, weight in sitters(booklet))


def model_bands(booklet=None):
    """Returns each question's bands."""
    by_ability = [collections.defaultdict(collections.Counter) for _ in keys]
    for chosen, weight in sitters(booklet):
        total = sum(letter == keys[at] for at, letter in chosen.items())
        for at, letter in chosen.items():
            by_ability[at][1000 * (total - (letter == keys[at])) // (len(chosen) - 1)][letter] += weight

    def divide(levels):
        received = sum(sum(counts.values()) for counts in levels.values())
        bands, abler = [collections.Counter() for _ in range(BANDS)], 0
        for ability in sorted(levels, reverse=True):
            bands[abler * BANDS // received].update(levels[ability])
            abler += sum(levels[ability].values())
        return bands
    return [divide(levels) for levels in by_ability]


def check_tables(analysis, booklet=None):
    assert analysis["candidates"] == head_count(booklet) and len(analysis["questions"]) == QUESTIONS
    for at, (shown, bands) in enumerate(zip(analysis["questions"], model_bands(booklet))):
        assert shown["received"] == sum(sum(band.values()) for band in bands)
        assert [(band["chose"], band["blanks"]) for band in shown["bands"]] == [
            ({letter: band[letter] for letter in options[at]}, band["-"]) for band in bands], at


def check_analysis(analysis):
    check_tables(analysis)
    assert [shown["flagged"] for shown in analysis["questions"]] == [key != right for key, right in zip(keys, truth)]


def model_flags(booklet):
    top = [bands[0] for bands in model_bands(booklet)]
    return {"code": booklet, "candidates": head_count(booklet), "flagged": [
        {"position": place + 1, "question": at + 1, "preferred_to_key": preferred}
        for place, (at, _) in enumerate(booklets[booklet])
        if (preferred := [letter for letter in options[at] if top[at][letter] > top[at][keys[at]]])]}


def check_moves(outcome, before, after, booklet=None):
    moves = collections.Counter()
    for index, pair in enumerate(zip(before, after)):
        if pair[0] != pair[1]:
            moves[pair] += weights[index]
    assert {(move["from"], move["to"]): move["candidates"] for move in outcome["moves"]} == moves
    assert (outcome["candidates"], outcome["moved"]) == (head_count(booklet), sum(moves.values()))
    rank = list(GRADES).index
    up = sum(count for (old, new), count in moves.items() if rank(new) < rank(old))
    assert (outcome["up"], outcome["down"]) == (up, sum(moves.values()) - up)


def check_stored(exam, expected):
    seen, after = 0, ""
    while after is not None:
        page = call("GET", f"{exam}/grades?after={after}")
        for item in page["items"]:
            assert item["grade"] == expected[int(item["candidate"][11:]) % len(patterns)], item
        seen, after = seen + len(page["items"]), page.get("next")
    assert seen == CANDIDATES


def check_markings(exam, grades, second=None):
    """Looks up a hundred sheets, from all through the cohort."""
    for number in (at * CANDIDATES // 100 for at in range(100)):
        code, answers, chosen = patterns[number % len(patterns)]
        entries = [
            {"position": place + 1, "question": at + 1, "chose": chosen[at], "result":
             "blank" if chosen[at] == "-" else "right" if chosen[at] == keys[at] or (at, chosen[at]) == second else "wrong"}
            for place, (at, _) in enumerate(booklets[code])]
        shown = call("GET", f"{exam}/sheets/{candidate(number)}?marked=true")
        assert (shown["booklet"], shown["answers"]) == (code, answers)
        assert shown["marking"] == {
            "mark": sum(entry["result"] == "right" for entry in entries), "out_of": len(entries),
            "grade": grades[number % len(patterns)], "questions": entries}


def sheets(numbers):
    return {"sheets": [
        {"candidate": candidate(number), "booklet": code, "answers": answers}
        for number in numbers for code, answers, _ in [patterns[number % len(patterns)]]]}


def numbered(layout):
    return printed((at + 1, order) for at, order in layout)


def correct(exam, booklet, layout):
    """The booklet's marks stay as they were sent, and stand for other choices."""
    before, booklets[booklet] = model_grades(), layout
    for index, (code, marks, _) in enumerate(patterns):
        if code == booklet:
            patterns[index] = code, marks, {
                at: "-" if mark == "-" else order[LETTERS.index(mark)] for mark, (at, order) in zip(marks, layout)}

    for route in ["preview", "correction"]:
        path = f"{exam}/booklets/{booklet}/{route}"
        outcome = timed(f"booklet's {route}", lambda: call("POST", path, {"questions": numbered(layout)}))
        check_moves(outcome, before, model_grades(), booklet)

    check_tables(timed("booklet's analysis", lambda: call("GET", f"{exam}/analysis?booklet={booklet}")), booklet)
    flags = timed("booklet flags", lambda: call("GET", f"{exam}/booklet-flags"))
    assert flags["items"] == [model_flags(code) for code in booklets]


def run():
    exam = add_exam(zip(map(len, options), keys), GRADES, bands=BANDS)
    for code, items in booklets.items():
        add_booklet(exam, code, numbered(items))

    centers = [add_center() for _ in range(math.ceil(CANDIDATES / PER_CENTER))]

    def upload(first):
        numbers = range(first, min(first + PER_UPLOAD, CANDIDATES))
        receipt = call("POST", f"{exam}/sheets", sheets(numbers), centers[first // PER_CENTER])
        assert receipt == {"added": len(numbers), "replaced": 0}

    with concurrent.futures.ThreadPoolExecutor(4) as pool:
        timed("uploads", lambda: list(pool.map(upload, range(0, CANDIDATES, PER_UPLOAD))))
    if CANDIDATES >= PER_CENTER:
        refusal = call("POST", f"{exam}/sheets", sheets([CANDIDATES]), centers[0], expect=[409])
        assert refusal["code"] == "too_many_sheets"
        refusal = call("POST", f"{exam}/sheets", sheets([*range(PER_UPLOAD - 1), CANDIDATES]), centers[0], expect=[409])
        assert refusal["code"] == "too_many_sheets"
        assert call("POST", f"{exam}/sheets", sheets(range(PER_UPLOAD)), centers[0])["replaced"] == PER_UPLOAD

    check_analysis(timed("analysis", lambda: call("GET", f"{exam}/analysis")))

    question, right = f"{exam}/questions/{MISKEYED + 1}", truth[MISKEYED]
    as_set, accepted = model_grades(), model_grades(second=(MISKEYED, right))
    withdrawal = timed("preview", lambda: call("GET", f"{question}/preview?action=withdraw"))
    check_moves(withdrawal, as_set, model_grades(withdrawn=MISKEYED))
    check_moves(call("GET", f"{question}/preview?action=accept&option={right}"), as_set, accepted)
    check_stored(exam, as_set)

    ruling = timed("ruling", lambda: call("POST", f"{question}/ruling", {"action": "accept", "option": right}))
    check_moves(ruling, as_set, accepted)
    check_stored(exam, accepted)
    timed("100 markings", lambda: check_markings(exam, accepted, second=(MISKEYED, right)))

    keys[MISKEYED] = right
    corrected = model_grades()
    rekey = timed("rekey", lambda: call("POST", f"{question}/ruling", {"action": "rekey", "option": right}))
    check_moves(rekey, accepted, corrected)
    check_analysis(call("GET", f"{exam}/analysis"))

    real = booklets["B000"]
    correct(exam, "B000", [(at, order[1:] + order[0] if at % 2 else order) for at, order in real])
    assert model_grades() != corrected and model_flags("B000")["flagged"]
    check_stored(exam, model_grades())
    check_markings(exam, model_grades())
    correct(exam, "B000", real)

    # Another program spoils one grade in a thousand, all through the cohort.
    sql("update sheet set grade = case grade when 'A' then 'B' else 'A' end where candidate like '%000'")
    stale = math.ceil(CANDIDATES / 1000)
    refusal = timed("refused issue", lambda: call("POST", f"{exam}/issue", expect=[409]))
    assert refusal["code"] == "stale_grades" and refusal["error"].startswith(f"{stale} "), refusal
    assert call("POST", f"{question}/ruling", {"action": "restore"})["moved"] == stale

    timed("issue", lambda: call("POST", f"{exam}/issue"))
    timed("listing the grades", lambda: check_stored(exam, corrected))


with running_server():
    run()
