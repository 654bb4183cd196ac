#!/usr/bin/env python3
"""Checks that a member's folders count against them alone, however the names are used again.

It takes about 3 minutes.
"""
from helpers.client import (
    act_as, call, folder, in_parallel, log_in, nest, new_data, restore, running, trash, upload,
)
from helpers.members import is_over_quota, login_of, member, remove


def use_whole_allowance(who):
    """It's just 100,000 folders. Most are rebuilt by restores, which is quick.

    No other name in the top folder may sort before "d".
    """
    act_as(who)
    file = upload(nest("root", 100, "d")[-1], "f", 0)

    def trash_the_folders():
        trash(call("GET", "/folders/root/items")["items"][0]["id"])

    for _ in range(998):
        deletion = trash(file)
        trash_the_folders()
        restore(deletion)

    trash_the_folders()
    trash(nest("root", 100, "d")[0])
    assert is_over_quota(who)


def make_folders(who, prefix, count):
    act_as(who)
    return in_parallel(lambda number: folder("root", f"{prefix} {number}"), range(count))


with new_data() as data:
    with running(data):
        (bo, _) = (member("bo"), member("cy"))
        use_whole_allowance(bo)
        use_whole_allowance(member("ann"))
        remove("ann")

        # The second and third Anns make each of their folders themselves, across restarts.
        ann = member("ann")
        old = make_folders(ann, "old", 100_000)
        assert is_over_quota(ann)

    with running(data):
        assert is_over_quota(ann)
        remove("ann")
        ann = member("ann")
        make_folders(ann, "first", 1)

    with running(data):
        act_as(ann)
        creators = in_parallel(lambda id: call("GET", f"/items/{id}")["created_by"], old)
        assert set(creators) == {"ann"}
        make_folders(ann, "new", 99_999)
        assert is_over_quota(ann)
        remove("ann")

        # Nobody else's coming or going changes a count.
        remove("cy")
        assert is_over_quota(bo)

    # The server's settings can add a member too.
    with running(data, ADMIN_NAME="ann", ADMIN_PASSWORD=login_of("ann")["password"]):
        use_whole_allowance(log_in(login_of("ann")))
        assert is_over_quota(bo)
