#!/usr/bin/env python3
"""Corrects, lists and checks as many booklets as an exam can have, each as long as it can be, and
looks up the marking of a sheet on each.

It needs PROGRAM, PORT and DATABASE_URL.
"""
from server import add_booklet, add_center, add_exam, call, in_order, running_server

QUESTIONS, CODES = 500, [f"{at:032}" for at in range(100)]

with running_server():
    exam = add_exam([(10, "A")] * QUESTIONS)
    entered, corrected = in_order(QUESTIONS, "ABCDEFGHIJ"), in_order(QUESTIONS, "JIHGFEDCBA")
    for code in CODES:
        add_booklet(exam, code, entered)
    sheets = [{"candidate": code, "booklet": code, "answers": "A" * QUESTIONS} for code in CODES]
    call("POST", f"{exam}/sheets", {"sheets": sheets}, add_center())

    for code in CODES:
        outcome = call("POST", f"{exam}/booklets/{code}/correction", {"questions": corrected})
        assert (outcome["candidates"], outcome["down"]) == (1, 1), outcome

    assert call("GET", f"{exam}/booklets")["items"] == [
        {"code": code, "questions": corrected, "questions_as_set": entered} for code in CODES]

    flagged = [{"position": at + 1, "question": at + 1, "preferred_to_key": ["J"]} for at in range(QUESTIONS)]
    assert call("GET", f"{exam}/booklet-flags")["items"] == [
        {"code": code, "candidates": 1, "flagged": flagged} for code in CODES]

    entries = [{"position": at + 1, "question": at + 1, "chose": "J", "result": "wrong"} for at in range(QUESTIONS)]
    for code in CODES:
        assert call("GET", f"{exam}/sheets/{code}?marked=true")["marking"] == {
            "mark": 0, "out_of": QUESTIONS, "grade": "fail", "questions": entries}
    call("POST", f"{exam}/issue")
