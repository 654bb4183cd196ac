#!/usr/bin/env python3
"""Fills the built server to its quotas, and times each route on a folder that holds it all.

It takes a few minutes, and about 2 GB of disk.
"""
import time

from helpers.client import (
    call, folder, in_parallel, new_data, running, search, timed, trash, upload, wait_for_sweep,
)

FOLDERS = 100_000
FILES = 250_000


def file_name(number):
    """What a restore's attempt of that number would call the first file. It's slow to compare."""
    return "É" * 115 + {0: "", 1: " (restored)"}.get(number, f" (restored {number})")


def exercise(data):
    (big, other) = (folder("root", "big"), folder("root", "other"))
    folders = in_parallel(lambda n: folder(big, f"folder {n}"), range(FOLDERS - 2))
    call("POST", "/folders/root/folders", {"name": "one too many"}, 403)
    files = in_parallel(lambda n: upload(big, file_name(n), n), range(FILES))

    # The first file's name is taken meanwhile, and so is each numbered alternative to it.
    deletion = trash(files[0])
    call("PATCH", f"/items/{files[-1]}", {"name": file_name(0)})
    assert timed("restore past clashes", "POST", f"/trash/{deletion}/restore")["is_renamed"]
    call("PATCH", f"/items/{files[-1]}", {"name": file_name(FILES - 1)})
    call("PATCH", f"/items/{files[0]}", {"name": "0.txt"})

    timed("list", "GET", f"/folders/{big}/items?limit=200")
    timed("move deeper", "PATCH", f"/items/{big}", {"parent": other})
    deletion = timed("trash", "DELETE", f"/items/{big}")["id"]
    contents = timed("preview", "GET", f"/trash/{deletion}/preview")["contents"]
    assert (contents["files"], contents["folders"]) == (FILES, FOLDERS - 1), contents
    assert [match["id"] for match in search("é (restored 249999)")] == [files[-1]]
    timed("restore", "POST", f"/trash/{deletion}/restore")

    earlier = in_parallel(trash, files[::5] + folders[::5])
    trash(other)
    timed("list the trash", "GET", "/trash?limit=200")
    outcome = timed("restore an orphan", "POST", f"/trash/{earlier[0]}/restore")
    assert outcome["path"] == "/other/big/0.txt", outcome
    timed("empty the trash", "DELETE", "/trash", status=204)
    assert timed("list the trash", "GET", "/trash")["deletions"] == []

    began = time.monotonic()
    wait_for_sweep(data, files_left=1)
    print(f"sweep: {time.monotonic() - began:.0f} s")


with new_data() as data_folder, running(data_folder):
    exercise(data_folder)
