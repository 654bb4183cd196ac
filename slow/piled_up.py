#!/usr/bin/env python3
"""Piles things up around a deletion on the built server, as any member can, and then restores it.

It takes about 6 minutes, and about 1 GB of memory.
"""
import sys

from helpers.client import (
    call, folder, in_parallel, nest, new_data, restore, running, timed, trash, upload,
)

LONG = "d" * 255


def only_child(parent):
    [child] = call("GET", f"/folders/{parent}/items")["items"]
    return child["id"]


def move(item, parent):
    call("PATCH", f"/items/{item}", {"parent": parent})


# Each of these returns a deletion, and how the path that it's restored to has to begin.


def folder_rebuilt_often():
    folders = nest("root", 100, LONG)
    wanted, *others = [trash(upload(folders[-1], "f", 0)) for _ in range(1000)]
    trash(folders[0])
    for deletion in others:
        restore(deletion)
        trash(only_child("root"))
    return wanted, f"/{LONG}" * 100 + "/f"


def buried_in_erased_folders():
    """What's in the trash doesn't count toward a folder's depth, so it can be moved ever deeper."""
    chains = in_parallel(lambda n: nest("root", 99, f"{n:04}{LONG[4:]}"), range(1000))
    wanted = trash(upload(chains[0][-1], "f", 0))
    for inner, outer in zip(chains, chains[1:]):
        call("DELETE", f"/trash/{trash(inner[1])}", status=204)
        move(inner[0], outer[-1])
    return wanted, "/f"


def holds_two_million_folders():
    """It takes 20 members' quotas, or one member whose restores rebuild folders."""
    (shared, archive) = (folder("root", "Shared"), folder("root", "Archive"))

    def add_folders(worker):
        bench = folder(shared, f"{worker}")
        folders = nest(bench, 98, "d")
        (top, file) = (folders[0], upload(folders[-1], "f", 0))
        for number in range(1300):
            (deletion, old_top) = (trash(file), top)
            put_aside = trash(old_top)
            restore(deletion)
            top = call("GET", f"/folders/{bench}/items?limit=1")["items"][0]["id"]
            restore(put_aside)
            call("PATCH", f"/items/{old_top}", {"name": f"old {number}"})

    in_parallel(add_folders, range(16))
    deletion = trash(shared)
    deeper = f"/trash/{deletion}/restore?parent={archive}"
    assert timed("too large to measure", "POST", deeper, status=409)["error"] == "too_deep"
    return deletion, "/Shared"


def names_taken_in_advance():
    name = "É" * 110
    file = upload("root", name, 0)
    wanted = trash(file)
    numbered = [f"{name} (restored {number})" for number in range(2, 1001)]
    in_parallel(lambda taken: upload("root", taken, 0), [name, f"{name} (restored)"] + numbered)

    # A preview gives away where the numbers go on from.
    path = call("GET", f"/trash/{wanted}/preview")["outcome"]["path"]
    first = int(path.removeprefix(f"/{name} (restored ").removesuffix(")"))
    in_parallel(lambda n: upload("root", f"{name} (restored {first + n})", 0), range(200_000))
    return wanted, f"/{name} (restored "


failures = 0
for pile_up in [
    folder_rebuilt_often,
    buried_in_erased_folders,
    holds_two_million_folders,
    names_taken_in_advance,
]:
    with new_data() as data, running(data):
        try:
            (deletion, start) = pile_up()
            outcome = timed(pile_up.__name__, "POST", f"/trash/{deletion}/restore")
            assert outcome["path"].startswith(start), outcome
        except AssertionError as failure:
            print(f"{pile_up.__name__} failed: {failure}", flush=True)
            failures += 1

sys.exit(1 if failures else 0)
