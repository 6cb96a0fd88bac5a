"""Starts and calls the built server, for the scripts beside this file."""
import contextlib, json, os, secrets, subprocess, sys, time
import urllib.error, urllib.request

ADMIN = secrets.token_hex(16)


def call(method, path, body=None, token=ADMIN, expect=(200, 201)):
    request = urllib.request.Request(
        f"http://127.0.0.1:{os.environ['PORT']}{path}", method=method,
        data=body if body is None or isinstance(body, bytes) else json.dumps(body).encode(),
        headers={"authorization": f"Bearer {token}", "content-type": "application/json"})
    try:
        reply = urllib.request.urlopen(request, timeout=300)
    except urllib.error.HTTPError as refusal:
        reply = refusal
    text = reply.read()
    assert reply.status in expect, (method, path, reply.status, text)
    return json.loads(text) if text else None


def sql(statement):
    return subprocess.check_output(["psql", "-XAt", os.environ["DATABASE_URL"], "-c", statement], text=True)


def wait_for_counts():
    """A connection reports its counts as it closes, so this waits for the server's to do that."""
    for _ in range(300):
        if int(sql("select count(*) from pg_stat_activity where datname = current_database() "
                   "and backend_type = 'client backend'")) == 1:
            return
        time.sleep(0.1)
    sys.exit("the server's connections didn't close")


def add_center():
    account = call("POST", "/accounts", {"name": "center", "role": "center"})["id"]
    return call("POST", f"/accounts/{account}/token")["token"]


def add_exam(questions, grades={"pass": 50, "fail": 0}, **more):
    """Each question is its number of options and its key. Returns the exam's path."""
    return "/exams/%d" % call("POST", "/exams", {
        "title": "Exam", **more,
        "questions": [{"options": options, "key": key} for options, key in questions],
        "grades": [{"grade": name, "min_percent": float(least)} for name, least in grades.items()]})["id"]


def printed(items):
    """Returns a layout. Each item is a question's number, and its options in printed order."""
    return [{"question": number, "options": options} for number, options in items]


def in_order(count, options):
    """Returns the layout that has this many questions in the exam's order, each with these options."""
    return printed((at + 1, options) for at in range(count))


def add_booklet(exam, code, layout):
    call("POST", f"{exam}/booklets", {"code": code, "questions": layout})


def set_readme_exam(grades={"pass": 70, "fail": 0}):
    """Sets README.md's exam and its booklet X, on which AAA has full marks. Returns the exam's path."""
    exam = add_exam([(3, key) for key in "ABC"], grades, title="Physics", bands=2)
    add_booklet(exam, "X", printed([(3, "CAB"), (1, "ABC"), (2, "BCA")]))
    return exam


def on_x(answers):
    """Returns the upload of each candidate's answers on booklet X."""
    return json.dumps({"sheets": [
        {"candidate": name, "booklet": "X", "answers": each} for name, each in answers.items()]}).encode()


def sit_readme_exam(center):
    exam = set_readme_exam()
    call("POST", f"{exam}/sheets", on_x({"ANN": "BAA", "BO": "BAA", "CY": "AAA", "DI": "A-B"}), center)
    return exam


def wait_for_server():
    for _ in range(300):
        try:
            return call("GET", "/exams")
        except urllib.error.URLError:
            time.sleep(0.1)
    sys.exit("the server didn't start")


@contextlib.contextmanager
def running_server():
    server = subprocess.Popen([os.environ["PROGRAM"]], env={**os.environ, "ADMIN_TOKEN": ADMIN})
    try:
        wait_for_server()
        yield
    finally:
        server.terminate()
        server.wait()
