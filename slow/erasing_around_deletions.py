#!/usr/bin/env python3
"""Erases, from a full store, folders that all have to be kept for earlier deletions.

It takes about 2 minutes.
"""
import time

from helpers.client import act_as, call, folder, trash
from helpers.filling import office_with, until_full, upload_after_sweep

with office_with("128M") as office:
    for at, filler in enumerate(office.fillers):
        act_as(filler)
        numbers = range(at * 45_000, (at + 1) * 45_000)
        made = until_full(lambda n: trash(folder(folder(office.docs, f"{n:06}"), "x")), numbers)
        if len(made) < len(numbers):
            break

    act_as(office.boss)
    call("DELETE", f"/trash/{trash(office.docs)}", status=204)
    for _ in range(15):
        time.sleep(1)
        office.check_open()

    act_as(office.boss)
    call("DELETE", "/trash", status=204)
    upload_after_sweep(office.bob, "new.txt")
