#!/usr/bin/env python3
"""Previews large deletions on the built server, before and after its memory is filled.

It takes about 3 minutes.
"""
from helpers.client import act_as, call, folder, in_parallel, nest, trash, upload
from helpers.filling import office_with

with office_with("200M") as office:
    act_as(office.ann)
    p = folder("root", "P")
    f = folder(p, "F")
    in_parallel(lambda number: folder(f, f"{number}"), range(60_000))
    wide = trash(p)

    # Each of the folders that this file needs is a deletion of its own, with a long path.
    folders = nest("root", 100, "d" * 255)
    buried = trash(upload(folders[-1], "f", 0))
    for each in reversed(folders):
        trash(each)

    paths = [
        f"/trash/{wide}/preview",
        f"/trash/{wide}/items/{f}/preview",
        f"/trash/{wide}/preview?parent={office.docs}",
        f"/trash/{buried}/preview",
    ]
    before = [call("GET", path) for path in paths]
    assert before[0]["contents"] == {"folders": 60_002, "files": 0, "bytes": 0, "earlier_deletions": 0}
    assert before[1]["contents"]["folders"] == 60_001

    office.fill()
    for who in [office.bob, office.boss]:
        act_as(who)
        assert [call("GET", path) for path in paths] == before
