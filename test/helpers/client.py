"""Starts the built server that PROGRAM names, and calls it, for the scripts in test/ and slow/."""
import contextlib
import http.client
import json
import os
import subprocess
import tempfile
import threading
import time
from concurrent.futures import ThreadPoolExecutor
from urllib.parse import quote

PORT = int(os.environ.get("PORT", 8080))
LOGIN = {"name": "boss", "password": "a long password"}

headers = {}
per_thread = threading.local()


class MemoryFull(Exception):
    """The server had no room to save a request."""


def call(method, path, body=None, status=200):
    if not hasattr(per_thread, "connection"):
        per_thread.connection = http.client.HTTPConnection("127.0.0.1", PORT, timeout=60)
    sent = json.dumps(body).encode() if body is not None else b""
    per_thread.connection.request(method, path, sent, {"content-type": "application/json", **headers})
    reply = per_thread.connection.getresponse()
    text = reply.read()
    if reply.status == 507 and json.loads(text)["error"] == "memory":
        raise MemoryFull(method, path)
    assert reply.status == status, (method, path, reply.status, text)
    return json.loads(text) if text else None


def send(method, path, body=None, more_headers={}):
    """Returns the reply unread, for a body that's too large for `call`, or isn't JSON."""
    vars(per_thread).clear()  # `call`'s connection may time out meanwhile.
    connection = http.client.HTTPConnection("127.0.0.1", PORT, timeout=120)
    connection.request(method, path, body, {**headers, **more_headers})
    return connection.getresponse()


def timed(label, *request, **options):
    began = time.monotonic()
    reply = call(*request, **options)
    print(f"{label}: {time.monotonic() - began:.3f} s", flush=True)
    return reply


def in_parallel(action, inputs):
    with ThreadPoolExecutor(16) as pool:
        results = list(pool.map(action, inputs))
    vars(per_thread).clear()  # This thread's connection may have timed out meanwhile.
    return results


def folder(parent, name):
    return call("POST", f"/folders/{parent}/folders", {"name": name}, 201)["id"]


def nest(parent, count, name):
    """Makes folders, each inside the last, and returns their ids."""
    ids = []
    for _ in range(count):
        parent = folder(parent, name)
        ids.append(parent)
    return ids


def upload(parent, name, body):
    return call("POST", f"/folders/{parent}/files?name={quote(name)}", body, 201)["id"]


def trash(item):
    return call("DELETE", f"/items/{item}")["id"]


def restore(deletion):
    return call("POST", f"/trash/{deletion}/restore")


def pages(path):
    """Follows a list to its last page, and yields each page's entries. `path` has a query."""
    cursor = ""
    while cursor is not None:
        page = call("GET", f"{path}&from={cursor}")
        yield page.get("items", page.get("deletions"))
        cursor = page["next"]


def entries(path):
    return [entry for page in pages(path) for entry in page]


def search(text):
    """Returns all of a search's matches, and prints how long its pages took."""
    (matches, times, began) = ([], [], time.monotonic())
    for page in pages(f"/trash/search?name={quote(text)}&limit=200"):
        times.append(time.monotonic() - began)
        matches += page
        began = time.monotonic()
    print(f"search: {len(times)} pages in {sum(times):.3f} s, at most {max(times):.3f} s each")
    return matches


def log_in(login):
    """Returns a token for `act_as`."""
    headers.clear()
    return call("POST", "/login", login)["token"]


def act_as(token):
    headers["authorization"] = f"Bearer {token}"


@contextlib.contextmanager
def running(data, program=None, **more_settings):
    """Runs a server on that data folder, and kills it afterward.

    It signs in as the administrator, and yields that token.
    """
    settings = {
        "DATA": data,
        "PORT": str(PORT),
        "ADMIN_NAME": LOGIN["name"],
        "ADMIN_PASSWORD": LOGIN["password"],
    }
    server = subprocess.Popen(
        [program or os.environ["PROGRAM"]],
        env={**os.environ, **settings, **more_settings},
        stdout=subprocess.PIPE,
        stderr=subprocess.DEVNULL,
    )
    try:
        server.stdout.readline()  # It prints a line once it's ready.
        token = log_in(LOGIN)
        act_as(token)
        yield token
    finally:
        server.kill()
        server.wait()
        headers.clear()
        vars(per_thread).clear()


@contextlib.contextmanager
def new_data():
    """Yields the path for a data folder, and removes that afterward."""
    with tempfile.TemporaryDirectory() as scratch:
        yield f"{scratch}/data"


def wait_for_sweep(data, files_left):
    """Waits until no more than that many uploads are on the disk."""
    deadline = time.monotonic() + 600
    while sum(not name.startswith("-") for name in os.listdir(f"{data}/blobs")) > files_left:
        assert time.monotonic() < deadline, "the sweep didn't finish"
        time.sleep(1)
