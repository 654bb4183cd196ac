#!/usr/bin/env python3
"""Finds and restores one file from a deletion of 290,000 items, and then the folder that it was in.

If OLD_PROGRAM names an earlier version, that one makes the deletion. It takes a few minutes, and
about 1 GB of disk.
"""
import os

from helpers.client import (
    call, folder, in_parallel, nest, new_data, running, search, timed, trash, upload,
)

FILES = 200_000
FOLDERS = 90_000

with new_data() as data:
    with running(data, program=os.environ.get("OLD_PROGRAM")):
        big = folder("root", "Big")
        inner = folder(big, "Inner")
        in_parallel(lambda n: folder(inner, f"folder {n}"), range(FOLDERS))
        in_parallel(lambda n: upload(inner, f"{n}.txt", n), range(FILES - 1))
        needle = upload(inner, "needle.txt", "found")
        deletion = trash(big)
        whole_tag = call("GET", f"/trash/{deletion}/preview")["tag"]

    with running(data):
        assert call("GET", f"/trash/{deletion}/preview")["tag"] == whole_tag
        assert [match["id"] for match in search("needle")] == [needle]
        assert len({match["id"] for match in search("folder")}) == FOLDERS
        timed("list", "GET", f"/trash/{deletion}/folders/{inner}/items?limit=200")
        assert timed("download", "GET", f"/trash/{deletion}/files/{needle}/content") == "found"

        outcome = timed("restore the file", "POST", f"/trash/{deletion}/items/{needle}/restore")
        assert outcome["path"] == "/Big/Inner/needle.txt", outcome
        call("POST", f"/trash/{deletion}/restore?tag={whole_tag}", status=409)

        part = f"/trash/{deletion}/items/{inner}"
        preview = timed("preview the folder", "GET", f"{part}/preview")
        contents = preview["contents"]
        assert (contents["files"], contents["folders"]) == (FILES - 1, FOLDERS + 1), contents
        outcome = timed("restore the folder", "POST", f"{part}/restore?tag={preview['tag']}")
        assert outcome["path"] == "/Big/Inner (restored)", outcome

        # All the others came back, so trashing it again takes just as many.
        assert call("GET", f"/trash/{deletion}/folders/{big}/items")["items"] == []
        deletion = trash(inner)
        assert call("GET", f"/trash/{deletion}/preview")["contents"] == contents

        # A deeper folder can be chosen, though that means measuring all 90,000.
        choice = f"parent={nest('root', 98, 'd')[-1]}&name=Moved"
        part = f"/trash/{deletion}/items/{inner}"
        tag = timed("preview it deeper", "GET", f"{part}/preview?{choice}")["tag"]
        outcome = timed("restore it deeper", "POST", f"{part}/restore?{choice}&tag={tag}")
        assert outcome["path"] == "/d" * 98 + "/Moved", outcome
