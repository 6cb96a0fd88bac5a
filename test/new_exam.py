#!/usr/bin/env python3
"""Counts the sheets that Postgres reads for each kind of request about an exam that its statistics
don't have yet. It then expects the exam to have one sheet, and may read them all to find a few.

It needs PROGRAM, PORT and DATABASE_URL, and psql.
"""
from server import add_booklet, add_center, add_exam, call, in_order, running_server, sql, wait_for_counts

CENTERS, PER_CENTER, PAGE = 8, 5000, 1000
COHORT = CENTERS * PER_CENTER

# Half of the cohort sits X, and the rest share ten other booklets.
BOOKLETS = ["X"] * 10 + [f"B{at}" for at in range(10)]


def sheets(first):
    """Scatters the codes, so that each center's lie among the others'."""
    return {"sheets": [
        {"candidate": f"{number * 2654435761 % 2**32:010}", "booklet": BOOKLETS[number // 2 % len(BOOKLETS)],
         "answers": "AB"[number % 2] + "B"}
        for number in range(first, first + PER_CENTER)]}


def sit_exam(centers):
    exam = add_exam([(2, "A")] * 2)
    for code in sorted(set(BOOKLETS)):
        add_booklet(exam, code, in_order(2, "AB"))
    for at, center in enumerate(centers):
        call("POST", f"{exam}/sheets", sheets(at * PER_CENTER), center)
    return exam


def sheets_read():
    wait_for_counts()
    return int(sql("select seq_tup_read + idx_tup_fetch from pg_stat_user_tables where relname = 'sheet'"))


def check_reads(concerned, *request):
    """A request may read each sheet that it's about a few times, and no more."""
    before = sheets_read()
    with running_server():
        reply = call(*request)
    count = sheets_read() - before
    print(f"{request[0]} {request[1]}: read {count} sheets, for {concerned}", flush=True)
    assert 0 < count <= 5 * concerned
    return reply


# Once earlier exams fill the table, a new one is too small a part of it to set off an analyze.
with running_server():
    sql("alter table sheet set (autovacuum_enabled = false)")
    centers = [add_center() for _ in range(CENTERS)]
    sit_exam(centers)
    sql("analyze sheet")
    exam = sit_exam(centers)

check_reads(COHORT, "GET", f"{exam}/analysis")
check_reads(COHORT, "GET", f"{exam}/questions/1/preview?action=withdraw")
check_reads(COHORT, "GET", f"{exam}/booklet-flags")
for code in ["X", "B3"]:
    sat = COHORT * BOOKLETS.count(code) // len(BOOKLETS)
    assert check_reads(sat, "GET", f"{exam}/analysis?booklet={code}")["candidates"] == sat
    for route, options in [("preview", "BA"), ("correction", "BA"), ("correction", "AB")]:
        outcome = check_reads(sat, "POST", f"{exam}/booklets/{code}/{route}", {"questions": in_order(2, options)})
        assert outcome["moved"] == sat // 2

for listing in ["sheets", "grades"]:
    first = check_reads(PAGE, "GET", f"{exam}/{listing}?limit={PAGE}")
    check_reads(PAGE, "GET", f"{exam}/{listing}?limit={PAGE}&after={first['next']}")
check_reads(PAGE, "GET", f"{exam}/sheets?limit={PAGE}", None, centers[0])

one = f"{exam}/sheets/" + max(sheet["candidate"] for sheet in sheets(0)["sheets"])
check_reads(1, "GET", one, None, centers[0])
check_reads(1, "GET", f"{one}?marked=true")

assert check_reads(PER_CENTER, "POST", f"{exam}/sheets", sheets(0), centers[0])["replaced"] == PER_CENTER
ruling = check_reads(COHORT, "POST", f"{exam}/questions/1/ruling", {"action": "accept", "option": "B"})
assert ruling["moved"] == COHORT // 2
check_reads(COHORT, "POST", f"{exam}/issue")
