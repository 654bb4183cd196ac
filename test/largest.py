#!/usr/bin/env python3
"""Takes the largest file, at the longest path, through the trash and a crash of the built server."""
import hashlib
import json
import os
import shutil
import sys
from urllib.parse import quote

from helpers.client import act_as, call, nest, running, send, trash

MIB = 1 << 20
LARGEST = 1 << 30


def check_download(path, chunks, sha256):
    download = send("GET", path)
    digest = hashlib.sha256()
    for chunk in chunks:
        assert download.read(MIB) == chunk
        digest.update(chunk)
    assert download.read() == b"" and digest.hexdigest() == sha256


if shutil.disk_usage(".").free < 2 * LARGEST:
    with open(os.environ["SKIP_FILE"], "w") as reason:
        reason.write("it needs 2 GiB of free disk")
    sys.exit(0)

with running("data") as token:
    folders = nest("root", 100, "d" * 255)
    upload = f"/folders/{folders[-1]}/files?name={'f' * 255}"
    assert send("POST", upload, None, {"content-length": LARGEST + 1}).status == 413
    chunks = [os.urandom(MIB)] * (LARGEST // MIB)
    file = json.load(send("POST", upload, chunks, {"content-length": LARGEST}))
    assert file["size"] == LARGEST and len(file["path"]) == 101 * 256, file

    deletion = trash(file["id"])
    trash(folders[0])

with running("data"):
    act_as(token)  # The session outlasts the crash too.
    assert len(call("GET", "/trash")["deletions"]) == 2
    preview = call("GET", f"/trash/{deletion}/preview")
    outcome = call("POST", f"/trash/{deletion}/restore?tag={preview['tag']}")
    assert outcome["path"] == file["path"] and len(outcome["rebuilt_folders"]) == 100
    check_download(f"/files/{file['id']}/content", chunks, file["sha256"])

    # It's now 101 deep in a deletion, which makes the longest way for a search's cursor.
    top = call("GET", "/folders/root/items")["items"][0]["id"]
    inner = call("GET", f"/items/{file['id']}")["parent"]
    assert send("POST", f"/folders/{inner}/files?name=f", b"").status == 201
    deletion = trash(top)
    first = call("GET", "/trash/search?name=F&limit=1")
    second = call("GET", f"/trash/search?name=F&limit=1&from={first['next']}")
    assert [page["items"][0]["size"] for page in (first, second)] == [LARGEST, 0]
    assert first["items"][0]["original_path"] == file["path"] and second["next"] is None
    assert len(call("GET", f"/trash/{deletion}/folders/{inner}/items")["items"]) == 2
    check_download(f"/trash/{deletion}/files/{file['id']}/content", chunks, file["sha256"])

    part = f"/trash/{deletion}/items/{file['id']}"
    outcome = call("POST", f"{part}/restore?tag={call('GET', f'{part}/preview')['tag']}")
    assert outcome["path"] == file["path"] and len(outcome["rebuilt_folders"]) == 100

    # The deepest folder can be chosen, with the longest name, all of it escaped.
    inner = call("GET", f"/items/{file['id']}")["parent"]
    deletion = trash(file["id"])
    name = "€" * 85
    choice = f"parent={inner}&name={quote(name)}"
    tag = call("GET", f"/trash/{deletion}/preview?{choice}")["tag"]
    outcome = call("POST", f"/trash/{deletion}/restore?{choice}&tag={tag}")
    assert outcome["path"] == file["path"][:-255] + name and outcome["placement"] == "chosen_folder"
