"""What the scripts share: running the built server, and calling it as the admin."""
import contextlib
import json
import os
import subprocess
import time
import urllib.error
import urllib.request

TOKEN = "a token for the script alone"
MAX_PARTS, MAX_TEXT = 100, 50_000


def call(method, path, body=None, status=200):
    request = urllib.request.Request(
        os.environ["URL"] + path,
        data=None if body is None else json.dumps(body).encode(),
        headers={"authorization": f"Bearer {TOKEN}", "content-type": "application/json"},
        method=method,
    )
    began = time.monotonic()
    try:
        reply = urllib.request.urlopen(request, timeout=120)
    except urllib.error.HTTPError as refusal:
        reply = refusal
    text = reply.read()
    assert reply.status == status, (method, path, reply.status, text[:300])
    if time.monotonic() - began > 0.2:
        print(f"{method} {path}: {time.monotonic() - began:.1f} s", flush=True)
    return json.loads(text) if text else None


@contextlib.contextmanager
def running_server():
    """Runs the server for a `with` block and then kills it. If the block fails, prints the end of its log."""
    server = subprocess.Popen(
        [os.environ["PROGRAM"]], env={**os.environ, "ADMIN_TOKEN": TOKEN}, stderr=open("log", "a")
    )
    try:
        wait_until_healthy()
        yield
    except BaseException:
        print(open("log").read()[-2000:])
        raise
    finally:
        server.kill()
        server.wait()


def wait_until_healthy():
    for _ in range(600):
        try:
            urllib.request.urlopen(os.environ["URL"] + "/healthz", timeout=5)
            return
        except OSError:
            time.sleep(0.1)
    raise AssertionError("the server didn't start")


def new_client(name, aliases=()):
    return call("POST", "/clients", {"name": name, "aliases": list(aliases)}, 201)["id"]


def register_many_names():
    for number in range(200):
        new_client(f"Bank of Town {number}", [f"The Town {number} Fund {at}" for at in range(50)])
    new_client("a " * 99 + "b")  # This almost matches at every word of a text that repeats "a".


def new_proposal(client):
    return "/proposals/%d" % call("POST", "/proposals", {"client_id": client, "title": "A bid"}, 201)["id"]


def full_proposal(client, filler, ending, heading="Part", **fields):
    """Every section is as long as it can be, and only the last one has `ending`."""
    path = new_proposal(client)
    for at in range(MAX_PARTS):
        last = ending if at == MAX_PARTS - 1 else ""
        text = filler * ((MAX_TEXT - len(last)) // len(filler.encode()))
        text += " " * (MAX_TEXT - len(text.encode()) - len(last)) + last
        call("POST", path + "/sections", {"heading": heading, "text": text, **fields}, 201)
    return path
