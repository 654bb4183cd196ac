#!/usr/bin/env python3
"""Fills the built server to its quotas, and times each route on a folder that holds it all.

PROGRAM names the server. It takes a few minutes, and about 2 GB of disk.
"""
import http.client
import json
import os
import subprocess
import tempfile
import threading
import time
from concurrent.futures import ThreadPoolExecutor
from urllib.parse import quote

FOLDERS = 100_000
FILES = 250_000
PORT = int(os.environ.get("PORT", 8080))
LOGIN = {"name": "boss", "password": "a long password"}

headers = {}
per_thread = threading.local()


def call(method, path, body=None, status=200):
    if not hasattr(per_thread, "connection"):
        per_thread.connection = http.client.HTTPConnection("127.0.0.1", PORT, timeout=60)
    sent = json.dumps(body).encode() if body is not None else b""
    per_thread.connection.request(method, path, sent, {"content-type": "application/json", **headers})
    reply = per_thread.connection.getresponse()
    text = reply.read()
    assert reply.status == status, (method, path, reply.status, text)
    return json.loads(text) if text else None


def timed(label, *request, **options):
    began = time.monotonic()
    reply = call(*request, **options)
    print(f"{label}: {time.monotonic() - began:.3f} s", flush=True)
    return reply


def in_parallel(action, inputs):
    with ThreadPoolExecutor(16) as pool:
        results = list(pool.map(action, inputs))
    vars(per_thread).clear()  # This thread's connection may have timed out meanwhile.
    return results


def folder(parent, name):
    return call("POST", f"/folders/{parent}/folders", {"name": name}, 201)["id"]


def upload(parent, name, body):
    return call("POST", f"/folders/{parent}/files?name={quote(name)}", body, 201)["id"]


def file_name(number):
    """What a restore's attempt of that number would call the first file. It's slow to compare."""
    return "É" * 115 + {0: "", 1: " (restored)"}.get(number, f" (restored {number})")


def trash(item):
    return call("DELETE", f"/items/{item}")["id"]


def stored_file_count(data):
    return sum(not name.startswith("-") for name in os.listdir(f"{data}/blobs"))


def exercise(data):
    headers["authorization"] = "Bearer " + call("POST", "/login", LOGIN)["token"]
    (big, other) = (folder("root", "big"), folder("root", "other"))
    folders = in_parallel(lambda n: folder(big, f"folder {n}"), range(FOLDERS - 2))
    call("POST", "/folders/root/folders", {"name": "one too many"}, 403)
    files = in_parallel(lambda n: upload(big, file_name(n), n), range(FILES))

    # The first file's name is taken meanwhile, and so is each numbered alternative to it.
    deletion = trash(files[0])
    call("PATCH", f"/items/{files[-1]}", {"name": file_name(0)})
    assert timed("restore past clashes", "POST", f"/trash/{deletion}/restore")["is_renamed"]
    call("PATCH", f"/items/{files[-1]}", {"name": file_name(FILES - 1)})
    call("PATCH", f"/items/{files[0]}", {"name": "0.txt"})

    timed("list", "GET", f"/folders/{big}/items?limit=200")
    timed("move deeper", "PATCH", f"/items/{big}", {"parent": other})
    deletion = timed("trash", "DELETE", f"/items/{big}")["id"]
    contents = timed("preview", "GET", f"/trash/{deletion}/preview")["contents"]
    assert (contents["files"], contents["folders"]) == (FILES, FOLDERS - 1), contents
    timed("restore", "POST", f"/trash/{deletion}/restore")

    earlier = in_parallel(trash, files[::5] + folders[::5])
    trash(other)
    timed("list the trash", "GET", "/trash?limit=200")
    outcome = timed("restore an orphan", "POST", f"/trash/{earlier[0]}/restore")
    assert outcome["path"] == "/other/big/0.txt", outcome
    timed("empty the trash", "DELETE", "/trash", status=204)
    assert timed("list the trash", "GET", "/trash")["deletions"] == []

    began = time.monotonic()
    while stored_file_count(data) > 1:
        assert time.monotonic() - began < 600, "the sweep didn't finish"
        time.sleep(2)
    print(f"sweep: {time.monotonic() - began:.0f} s")


with tempfile.TemporaryDirectory() as scratch:
    settings = {
        "DATA": f"{scratch}/data",
        "PORT": str(PORT),
        "ADMIN_NAME": LOGIN["name"],
        "ADMIN_PASSWORD": LOGIN["password"],
    }
    server = subprocess.Popen(
        [os.environ["PROGRAM"]],
        env={**os.environ, **settings},
        stdout=subprocess.PIPE,
        stderr=subprocess.DEVNULL,
    )
    try:
        server.stdout.readline()  # It prints a line once it's ready.
        exercise(settings["DATA"])
    finally:
        server.kill()
        server.wait()
