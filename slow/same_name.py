#!/usr/bin/env python3
"""Has a member make all their folders, and then another who's added under the same name.

PROGRAM names the server. It takes about 2 minutes.
"""
import tempfile

from helpers.client import act_as, call, folder, in_parallel, running
from helpers.members import is_over_quota, member, remove

with tempfile.TemporaryDirectory() as scratch:
    with running(f"{scratch}/data"):
        ann = member("ann")
        act_as(ann)
        old = in_parallel(lambda number: folder("root", f"old {number}"), range(100_000))
        assert is_over_quota(ann)

    with running(f"{scratch}/data"):
        assert is_over_quota(ann)
        remove("ann")
        ann = member("ann")
        act_as(ann)
        folder("root", "first")

    with running(f"{scratch}/data"):
        act_as(ann)
        assert set(in_parallel(lambda id: call("GET", f"/items/{id}")["created_by"], old)) == {"ann"}
        in_parallel(lambda number: folder("root", f"new {number}"), range(99_999))
        assert is_over_quota(ann)
