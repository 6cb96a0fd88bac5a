#!/usr/bin/env python3
"""Times refused uploads of right answers against ones of wrong answers, as a center could to find
the key. It takes about a minute, and needs PROGRAM and PORT, and DATABASE_URL for an empty database.
"""
import json, math, pathlib, random, statistics, sys, time

sys.path.insert(0, str(pathlib.Path(__file__).resolve().parent.parent / "test"))
from server import add_center, call, running_server

QUESTIONS, PAIRS = 40, 4000
rng = random.Random(1)


def upload(letter):
    """Its last sheet is too short, so nothing is saved."""
    answers = [letter * QUESTIONS] * 4999 + [letter]
    return {"sheets": [{"candidate": f"C{at}", "booklet": "X", "answers": each} for at, each in enumerate(answers)]}


with running_server():
    center = add_center()
    exam = "/exams/%d" % call("POST", "/exams", {
        "title": "Exam", "questions": [{"options": 4, "key": "A"}] * QUESTIONS,
        "grades": [{"grade": f"G{at}", "min_percent": 95 - 5 * at} for at in range(20)]})["id"]
    call("POST", f"{exam}/booklets", {
        "code": "X", "questions": [{"question": at + 1, "options": "ABCD"} for at in range(QUESTIONS)]})

    uploads, gaps = {letter: json.dumps(upload(letter)).encode() for letter in "AB"}, []
    for _ in range(PAIRS):
        took = {}
        for letter in rng.sample("AB", 2):
            start = time.perf_counter()
            call("POST", f"{exam}/sheets", uploads[letter], center, expect=[400])
            took[letter] = time.perf_counter() - start
        gaps.append(took["A"] - took["B"])

# With no leak, each is the slower one half of the time.
deviations = (sum(gap > 0 for gap in gaps) - PAIRS / 2) / (math.sqrt(PAIRS) / 2)
print(f"right answers took {statistics.median(gaps) * 1e6:.0f} µs longer, at {deviations:.1f} standard deviations")
assert abs(deviations) < 4
