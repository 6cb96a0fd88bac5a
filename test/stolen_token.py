#!/usr/bin/env python3
"""The board replaces a center's token while that token is being used as hard as it can be.

It needs PROGRAM, PORT and DATABASE_URL, and psql.
"""
import concurrent.futures, itertools, threading, time

from server import call, on_x, running_server, sit_readme_exam, sql

EXAMS, LOOPS = 6, 2
numbers = itertools.count()


def keep_uploading(exam, token, is_over):
    while not is_over.is_set():
        batch = next(numbers)
        upload = on_x({f"T{batch}-{at}": "AAA" for at in range(5000)})
        call("POST", f"{exam}/sheets", upload, token, expect=[200, 401, 409])


def stored():
    return sql("select exam_id, count(*), max(grade) filter (where candidate = 'ANN') from sheet group by 1 order by 1")


with running_server():
    account = "/accounts/%d" % call("POST", "/accounts", {"name": "North", "role": "center"})["id"]
    old = call("POST", f"{account}/token")["token"]
    exams, is_over = [sit_readme_exam(old) for _ in range(EXAMS)], threading.Event()
    with concurrent.futures.ThreadPoolExecutor(EXAMS * LOOPS) as pool:
        loops = [pool.submit(keep_uploading, exam, old, is_over) for exam in exams * LOOPS]
        try:
            time.sleep(1)
            start = time.monotonic()
            new = call("POST", f"{account}/token", expect=[201])["token"]
            took, then = time.monotonic() - start, stored()
            print(f"the replacement took {took:.2f} s")
            assert took < 5

            call("POST", f"{exams[0]}/sheets", on_x({"ANN": "AAA"}), old, expect=[401])
            call("DELETE", f"{exams[0]}/sheets/BO", None, old, expect=[401])
        finally:
            is_over.set()
    for loop in loops:
        loop.result()

    assert stored() == then and then.count("|fail") == EXAMS
    assert call("POST", f"{exams[0]}/sheets", on_x({"ANN": "AAA"}), new) == {"added": 0, "replaced": 1}
    call("DELETE", f"{exams[0]}/sheets/BO", None, new, expect=[204])
