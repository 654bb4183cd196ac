#!/usr/bin/env python3
"""Has the built server open a full store that an earlier version saved.

OLD_PROGRAM names the earlier version. It takes about 2 minutes.
"""
import os

from helpers.client import act_as, call, new_data, running
from helpers.filling import Office


def listings(office):
    act_as(office.bob)
    paths = ["/trash", "/trash/search?name=keep", "/folders/root/items", f"/folders/{office.docs}/items"]
    return [call("GET", path) for path in paths]


with new_data() as data:
    with running(data, program=os.environ.get("OLD_PROGRAM"), STET_MEMORY="128M"):
        office = Office()
        print(f"{len(office.fill())} folders", flush=True)
        before = listings(office)
        tag = call("GET", f"/trash/{office.kept}/preview")["tag"]

    with running(data, STET_MEMORY="128M"):
        office.check_open()
        assert listings(office) == before
        assert call("POST", f"/trash/{office.kept}/restore?tag={tag}")["path"] == "/keep.txt"
        assert call("GET", f"/files/{office.keep}/content") == "kept"
