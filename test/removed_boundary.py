#!/usr/bin/env python3
"""Another program removes a boundary, at each of Postgres's isolation levels. It's a script since
a scene can't begin a transaction at repeatable read.

It needs PROGRAM, PORT and DATABASE_URL, and psql.
"""
import os, subprocess

from server import add_center, call, on_x, running_server, set_readme_exam

GRADES = {"merit": 100, "pass": 60, "fail": 0}


def can_remove_merit(exam, level, meanwhile=lambda: None):
    """Reads the sheets in a transaction at that level, calls `meanwhile`, and removes the boundary."""
    rows = f"exam_id = {exam.split('/')[2]}"
    with subprocess.Popen(["psql", "-XAtq", "-v", "ON_ERROR_STOP=1", os.environ["DATABASE_URL"]], text=True,
                          stdin=subprocess.PIPE, stdout=subprocess.PIPE, stderr=subprocess.PIPE) as other:
        print(f"begin isolation level {level}; select candidate from sheet where {rows};", file=other.stdin, flush=True)
        assert other.stdout.readline() == "ANN\n"
        meanwhile()
        _, errors = other.communicate(f"delete from boundary where {rows} and grade = 'merit'; commit;")
    assert other.returncode == 0 or "a sheet has that grade" in errors or "at read committed" in errors, errors
    return other.returncode == 0


def exam_that_ann_passed(center):
    exam = set_readme_exam(GRADES)
    call("POST", f"{exam}/sheets", on_x({"ANN": "BAA"}), center)
    return exam


with running_server():
    center = add_center()
    for level, has_snapshot in [
            ("read uncommitted", False), ("read committed", False), ("repeatable read", True), ("serializable", True)]:
        # CY earns a merit after the other program has begun.
        exam = exam_that_ann_passed(center)
        assert not can_remove_merit(
            exam, level, lambda: call("POST", f"{exam}/sheets", on_x({"CY": "AAA"}), center)), level
        call("POST", f"{exam}/issue")
        issued = call("GET", f"{exam}/grades", None, center)["items"]
        assert [(item["candidate"], item["grade"]) for item in issued] == [("ANN", "pass"), ("CY", "merit")]

        # Nobody does.
        exam = exam_that_ann_passed(center)
        assert can_remove_merit(exam, level) != has_snapshot, level
        assert len(call("GET", exam)["grades"]) == (3 if has_snapshot else 2)
