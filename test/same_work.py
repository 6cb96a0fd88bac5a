#!/usr/bin/env python3
"""Has a center send the same drawn requests to exams that differ only in their keys and rulings.
Postgres has to do the same work for each, or the center could tell them apart by the time. Counts
show a difference that slow/timing.py would take hours to find.

It needs PROGRAM, PORT and DATABASE_URL, and psql.
"""
import random

from server import add_booklet, add_center, add_exam, call, in_order, on_x, running_server, sql, wait_for_counts

QUESTIONS = 4
GRADES = {"A": 100, "distinction": 75, "mérite": 50, "\N{ORANGE BOOK}" * 20: 25, "fail": 0}
TABLES = "'account', 'exam', 'question', 'boundary', 'booklet', 'sheet'"
rng = random.Random(1)


def upload(count):
    """Most of its sheets have one guess, and many replace an earlier sheet."""
    guess, *others = ("".join(rng.choices("AB-", k=QUESTIONS)) for _ in range(4))
    return "POST", "sheets", on_x({
        f"T{at:02}": rng.choice([guess] * 5 + others) for at in rng.sample(range(60), count)})


REQUESTS = [
    upload(60), upload(40), upload(1), ("DELETE", "sheets/T07", None), upload(60),
    ("GET", "sheets", None), ("GET", "sheets/T08", None)]


def counts():
    """Returns how often each table has been searched, and the rows that were read and written."""
    wait_for_counts()
    rows = sql(f"""select relname, seq_scan, seq_tup_read, idx_scan, idx_tup_fetch, n_tup_ins, n_tup_upd, n_tup_del
                   from pg_stat_user_tables where relname in ({TABLES})""")
    return {name: list(map(int, numbers)) for name, *numbers in (row.split("|") for row in rows.split())}


def work_for(center, method, path, body):
    before = counts()
    with running_server():
        reply = call(method, f"/exams/1/{path}", body, center, expect=[200, 204])
    work = {name: [new - old for old, new in zip(before[name], after)] for name, after in counts().items()}
    sizes = sql("select pg_column_size(sheet), count(*) from sheet group by 1 order by 1").split()
    return {"reply": reply, **work, "sizes of rows": sizes}


def play(keys, ruling):
    """Sends the requests before the ruling, and again after it."""
    sql("set client_min_messages = warning; drop schema public cascade; create schema public")
    with running_server():
        for table in TABLES.replace("'", "").split(", "):
            sql(f"alter table {table} set (autovacuum_enabled = false)")
        center = add_center()
        exam = add_exam([(2, key) for key in keys], GRADES)
        add_booklet(exam, "X", in_order(QUESTIONS, "AB"))
        sql("analyze boundary")  # Postgres then searches it in order.

    work = [work_for(center, *request) for request in REQUESTS]
    with running_server():
        assert call("POST", "/exams/1/questions/1/ruling", ruling)["moved"] > 0
    return work + [work_for(center, *request) for request in reversed(REQUESTS)]


first = play("AAAA", {"action": "withdraw"})
assert first[0]["sheet"][4] == 60, "Postgres isn't counting"
for keys, ruling in [("BBBB", {"action": "rekey", "option": "A"}), ("ABBA", {"action": "accept", "option": "B"})]:
    for at, (one, other) in enumerate(zip(first, play(keys, ruling))):
        differences = {name: (one[name], other[name]) for name in one if one[name] != other[name]}
        assert not differences, f"request {at} with the keys {keys}: {differences}"
