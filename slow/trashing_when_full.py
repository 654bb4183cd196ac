#!/usr/bin/env python3
"""Fills the built server with folders, trashes them until that's refused, and then makes room.

It takes about 6 minutes.
"""
from helpers.client import MemoryFull, act_as, call, restore, trash
from helpers.filling import office_with

for memory in ["128M", "200M"]:
    with office_with(memory) as office:
        (folders, deletions) = (office.fill(), [])
        act_as(office.ann)
        try:
            for each in folders:
                deletions.append(trash(each))
        except MemoryFull:
            call("GET", f"/items/{each}")

        print(f"{memory}: {len(folders)} folders, and {len(deletions)} trashed", flush=True)
        assert deletions
        office.check_open()
        restore(deletions.pop())  # A slip can still be undone.
        act_as(office.boss)
        for deletion in deletions:
            call("DELETE", f"/trash/{deletion}", status=204)

        office.make_room()
