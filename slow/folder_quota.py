#!/usr/bin/env python3
"""Checks that a member's folders count against them alone, however the names are used again.

PROGRAM names the server. It takes about a minute.
"""
import tempfile

from helpers.client import act_as, call, log_in, nest, restore, running, trash, upload
from helpers.members import is_over_quota, login_of, member, remove


def use_whole_allowance(who):
    """It's just 100,000 folders. Most are rebuilt by restores, which is quick."""
    act_as(who)
    file = upload(nest("root", 100, "d")[-1], "f", 0)

    def trash_the_folders():
        trash(call("GET", "/folders/root/items")["items"][0]["id"])

    for _ in range(998):
        deletion = trash(file)
        trash_the_folders()
        restore(deletion)

    trash_the_folders()
    trash(nest("root", 100, "d")[0])
    assert is_over_quota(who)


with tempfile.TemporaryDirectory() as scratch:
    with running(f"{scratch}/data"):
        (bo, _) = (member("bo"), member("cy"))
        use_whole_allowance(bo)
        for _ in range(2):
            use_whole_allowance(member("ann"))
            remove("ann")

        # Nobody else's coming or going changes a count.
        remove("cy")
        assert is_over_quota(bo)

    # The server's settings can add a member too.
    with running(f"{scratch}/data", ADMIN_NAME="ann", ADMIN_PASSWORD=login_of("ann")["password"]):
        use_whole_allowance(log_in(login_of("ann")))
        assert is_over_quota(bo)
