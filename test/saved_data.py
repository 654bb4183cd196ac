#!/usr/bin/env python3
"""Checks that a tag, a search's cursor and an erased folder's stand-in all outlast a restart.

If OLD_PROGRAM names an earlier version, that one saves the data, so this checks an upgrade.
"""
import os

from helpers.client import call, folder, new_data, restore, running, trash, upload, wait_for_sweep

with new_data() as data:
    with running(data, program=os.environ.get("OLD_PROGRAM")):
        work = folder("root", "Work")
        reports = folder(work, "Reports")
        (a, b, _) = [trash(upload(reports, name, 0)) for name in ["a.txt", "b.txt", "c.txt"]]
        upload(work, "scrap", 0)  # Its file leaves the disk once the sweep has run.
        work_deletion = trash(work)

        rebuilt = call("GET", f"/items/{restore(a)['item']}")["parent"]
        call("PATCH", f"/items/{rebuilt}", {"name": "Rescued"})
        call("DELETE", f"/trash/{work_deletion}", status=204)
        wait_for_sweep(data, files_left=3)

        tag = call("GET", f"/trash/{b}/preview")["tag"]
        first = call("GET", "/trash/search?name=txt&limit=1")
        assert [match["name"] for match in first["items"]] == ["c.txt"]

    with running(data):
        second = call("GET", f"/trash/search?name=txt&limit=1&from={first['next']}")
        assert [match["name"] for match in second["items"]] == ["b.txt"]
        outcome = call("POST", f"/trash/{b}/restore?tag={tag}")
        assert (outcome["path"], outcome["placement"]) == ("/Work/Rescued/b.txt", "replacement")
