#!/usr/bin/env python3
"""Fills the built server's memory with deletions that have long paths, and pages through each list."""
import itertools

from helpers.client import act_as, entries, folder, nest, pages, trash, upload
from helpers.filling import office_with, until_full


def column(path, field):
    return [entry[field] for entry in entries(path)]


def files_in(parent, names):
    return [upload(parent, name, 0) for name in names]


with office_with("128M") as office:
    act_as(office.ann)
    names = [f"f{number}" for number in range(200)]
    deepest = nest(folder("root", "A"), 98, "d" * 255)[-1]
    files_in(deepest, names)

    # The largest pages that can't be cut short have paths of 1,000 bytes, all of which JSON escapes.
    quoted = [f"q{number:03}".replace("1", "x").ljust(255, '"') for number in range(200)]
    (live, packed, emptied) = [nest(folder("root", top * 247), 2, '"' * 247)[-1] for top in "\"'`"]
    files = {each: files_in(each, quoted) for each in [live, packed, emptied]}
    earlier = [trash(packed)] + [trash(file) for file in files[emptied]]

    def make_and_trash(number):
        return trash(folder(deepest, f"{number}")), f"{number}"

    made = sorted(until_full(make_and_trash, itertools.count()), reverse=True)
    office.check_open()
    for limit in ["", "limit=200"]:
        everything = [deletion for deletion, _ in made] + earlier[::-1] + [office.kept]
        assert column(f"/trash?{limit}", "id") == everything
        assert column(f"/trash/search?name=1&{limit}", "name") == [n for _, n in made if "1" in n]
        listed = column(f"/folders/{deepest}/items?{limit}", "name")
        assert [name for name in listed if name.startswith("f")] == sorted(names)

    for path in [f"/folders/{live}/items", f"/trash/{earlier[0]}/folders/{packed}/items"]:
        assert [len(page) for page in pages(f"{path}?limit=200")] == [200]
    assert [len(page) for page in pages("/trash/search?name=q&limit=200")] == [200, 200]
