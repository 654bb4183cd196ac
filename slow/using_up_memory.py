#!/usr/bin/env python3
"""Fills the built server, and then does each kind of write for as long as it's allowed.

None of that may lock anyone out, and nor may making room afterward. The names and the order are
random, which wastes the most memory. It takes about 2 minutes.
"""
import itertools
import random
import uuid

from helpers.client import act_as, call, folder, restore, trash
from helpers.filling import office_with, until_full


def any_name(_=None):
    return uuid.uuid4().hex


def use_up(office, kind, write, inputs):
    (results, inputs) = ([], iter(inputs))
    for who in [office.ann, office.boss]:
        act_as(who)
        results += until_full(write, itertools.islice(inputs, 50_000))
        office.check_open()
    print(f"{kind}: {len(results)} times", flush=True)
    return results


def rename(item):
    return call("PATCH", f"/items/{item}", {"name": any_name()})


with office_with("128M") as office:
    folders = office.fill(any_name)
    random.shuffle(folders)
    use_up(office, "adding", lambda _: folder(office.docs, any_name()), itertools.count())
    deletions = use_up(office, "trashing", trash, folders[::2])
    use_up(office, "renaming", rename, folders[1::2])
    use_up(office, "restoring", restore, deletions[::2])

    act_as(office.boss)
    for deletion in deletions[1::2]:
        call("DELETE", f"/trash/{deletion}", status=204)

    office.check_open()
    office.make_room()
