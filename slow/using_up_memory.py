#!/usr/bin/env python3
"""Fills the built server, and then does each kind of write for as long as it's allowed.

None of that may lock anyone out, and nor may making room afterward. The names and the order are
random, which wastes the most memory. PROGRAM names the server. It takes about 4 minutes.
"""
import itertools
import random
import uuid

from client import act_as, call, folder, restore, trash
from filling import office_with, until_full


def any_name(_=None):
    return uuid.uuid4().hex


def shuffled(ids):
    return random.sample(ids, len(ids))


with office_with("128M") as office:
    (folders, deletions) = (iter(shuffled(office.fill(any_name))), [])
    writes = {
        "adding": lambda _: folder(office.docs, any_name()),
        "trashing": lambda each: deletions.append(trash(each)),
        "renaming": lambda each: call("PATCH", f"/items/{each}", {"name": any_name()}),
        "restoring": lambda _: deletions and restore(deletions.pop()),
    }
    for (kind, write), who in itertools.product(writes.items(), [office.ann, office.boss]):
        act_as(who)
        print(f"{kind}: {len(until_full(write, itertools.islice(folders, 50_000)))}", flush=True)
        office.check_open()

    act_as(office.boss)
    for deletion in shuffled(deletions):
        call("DELETE", f"/trash/{deletion}", status=204)

    office.check_open()
    office.make_room()
