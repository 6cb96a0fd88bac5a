"""Starts and calls the built server, for the scripts beside this file."""
import contextlib, json, os, secrets, subprocess, sys, time
import urllib.error, urllib.request

ADMIN = secrets.token_hex(16)


def call(method, path, body=None, token=ADMIN, expect=(200, 201)):
    request = urllib.request.Request(
        f"http://127.0.0.1:{os.environ['PORT']}{path}", method=method,
        data=body if body is None or isinstance(body, bytes) else json.dumps(body).encode(),
        headers={"authorization": f"Bearer {token}", "content-type": "application/json"})
    try:
        reply = urllib.request.urlopen(request, timeout=300)
    except urllib.error.HTTPError as refusal:
        reply = refusal
    text = reply.read()
    assert reply.status in expect, (method, path, reply.status, text)
    return json.loads(text)


def sql(statement):
    return subprocess.check_output(["psql", "-XAt", os.environ["DATABASE_URL"], "-c", statement], text=True)


def add_center():
    account = call("POST", "/accounts", {"name": "center", "role": "center"})["id"]
    return call("POST", f"/accounts/{account}/token")["token"]


def wait_for_server():
    for _ in range(300):
        try:
            return call("GET", "/exams")
        except urllib.error.URLError:
            time.sleep(0.1)
    sys.exit("the server didn't start")


@contextlib.contextmanager
def running_server():
    server = subprocess.Popen([os.environ["PROGRAM"]], env={**os.environ, "ADMIN_TOKEN": ADMIN})
    try:
        wait_for_server()
        yield
    finally:
        server.terminate()
        server.wait()
