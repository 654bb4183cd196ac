#!/usr/bin/env python3
"""Fills the built server's memory, and has an administrator make room.

It takes about a minute.
"""
from helpers.client import (
    LOGIN, act_as, call, entries, folder, log_in, nest, new_data, restore, running, trash, upload,
)
from helpers.filling import can_upload, has_room, upload_after_sweep
from helpers.members import member


def deletions_by(name):
    """Returns their ids, oldest first."""
    newest_first = entries("/trash?limit=200")
    return [each["id"] for each in reversed(newest_first) if each["deleted_by"] == name]


def rebuild_until_full(name):
    """Each restore rebuilds 100 folders, which no quota stops. `name` has to be listed first."""
    file = upload(nest("root", 100, name)[-1], "f", 0)

    def rebuild():
        deletion = trash(file)
        [outermost] = call("GET", "/folders/root/items?limit=1")["items"]
        trash(outermost["id"])
        restore(deletion)

    assert not all(has_room(rebuild) for _ in range(3000)), "memory never filled"


def fill_memory(rebuilder, tidier, letter):
    """Returns the tidier's deletions.

    At the first 507, a small write may still fit, since the server's own use of memory varies by
    some 150 KB. Trashing is allowed past that point, so 700 paths of 1 KB leave it clearly full.
    """
    act_as(tidier)
    shelf = nest("root", 4, f"t{letter * 254}")[-1]
    scraps = [folder(shelf, f"{number}") for number in range(700)]
    act_as(rebuilder)
    rebuild_until_full(letter * 255)
    act_as(tidier)
    return [trash(scrap) for scrap in scraps]


with new_data() as data:
    with running(data, STET_MEMORY="200M"):
        (bo, ann, cy) = (member("bo"), member("ann"), member("cy"))
        act_as(bo)
        reports = folder("root", "Reports")
        q1 = upload(reports, "q1.txt", "figures")
        his = [trash(q1), trash(reports)]
        tidied = fill_memory(ann, cy, "d")
        assert not can_upload(bo, "q2.txt")

    with running(data, STET_MEMORY="200M"):
        assert not can_upload(bo, "q2.txt")
        act_as(log_in(LOGIN))
        hers = deletions_by("ann")
        half = len(hers) // 2
        for deletion in hers[:half]:
            call("DELETE", f"/trash/{deletion}", status=204)

        upload_after_sweep(bo, "q2.txt")
        assert [deletions_by(name) for name in ["bo", "ann", "cy"]] == [his, hers[half:], tidied]
        assert restore(his[0])["path"] == "/Reports/q1.txt"
        assert call("GET", f"/files/{q1}/content") == "figures"

        # Emptying the trash up to a deletion makes room too, and needs no restart.
        tidied += fill_memory(ann, cy, "c")
        assert not can_upload(bo, "q3.txt")
        act_as(log_in(LOGIN))
        call("DELETE", f"/trash?through={hers[-1]}", status=204)
        upload_after_sweep(bo, "q3.txt")
        assert deletions_by("cy") == tidied
