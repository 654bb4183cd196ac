#!/usr/bin/env python3
"""Checks that everyone can sign in to a full store, at each memory limit that the server accepts."""
import itertools
import os
import subprocess

from helpers.client import LOGIN, act_as, folder, log_in, nest, trash
from helpers.filling import office_with, until_full
from helpers.members import login_of

for memory in ["16M", "100M", str((128 << 20) - (1 << 12))]:
    settings = {**os.environ, "STET_MEMORY": memory, "DATA": "untouched"}
    ended = subprocess.run([os.environ["PROGRAM"]], env=settings, capture_output=True, timeout=30)
    assert ended.returncode == 2 and b"the least limit is 128M" in ended.stderr, ended
    assert not os.path.exists("untouched")

with office_with("128M") as office:
    # A deletion keeps its path, so long ones fill the store quickly.
    act_as(office.ann)
    deepest = nest(office.docs, 98, "d" * 255)[-1]
    until_full(lambda number: trash(folder(deepest, f"{number}")), itertools.count())
    for login in [LOGIN, login_of("bob")]:
        log_in(login)
