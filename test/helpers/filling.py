"""Has members fill the built server, for the scripts that check what still works then."""
import contextlib
import itertools
import time

from .client import (
    LOGIN, MemoryFull, act_as, call, folder, in_parallel, log_in, new_data, restore, running, trash,
    upload,
)
from .members import login_of, member


def has_room(action):
    try:
        action()
        return True
    except MemoryFull:
        return False


def until_full(action, inputs):
    """Tries the inputs, many at once, until there's no room. Returns the results until then."""
    (results, inputs) = ([], iter(inputs))

    def work(_):
        return has_room(lambda: [results.append(action(each)) for each in inputs])

    in_parallel(work, range(16))
    return results


def can_upload(who, name):
    act_as(who)
    return has_room(lambda: upload("root", name, "figures"))


def upload_after_sweep(who, name, meanwhile=lambda: None):
    deadline = time.monotonic() + 60
    while not can_upload(who, name):
        assert time.monotonic() < deadline, "the sweep didn't make room"
        meanwhile()
        time.sleep(0.2)


def report_name(number):
    return f"Report number {number:06} for the year"


class Office:
    """A new store, in which Bob has trashed /keep.txt as the deletion `kept`."""

    def __init__(self):
        (self.boss, self.ann, self.bob) = (log_in(LOGIN), member("ann"), member("bob"))
        self.fillers = [member(f"m{number}") for number in range(8)]
        act_as(self.bob)
        self.keep = upload("root", "keep.txt", "kept")
        self.kept = trash(self.keep)
        self.docs = folder("root", "Docs")

    def fill(self, name=report_name):
        """Members make folders in /Docs until there's no room. Returns their ids."""
        (made, numbers) = ([], itertools.count())
        for filler in self.fillers:
            act_as(filler)
            more = until_full(lambda n: folder(self.docs, name(n)), itertools.islice(numbers, 90_000))
            made += more
            if len(more) < 90_000:
                return made
        raise AssertionError("memory never filled")

    def check_open(self):
        """The administrator and Bob can each sign in, and list the trash."""
        for login in [LOGIN, login_of("bob")]:
            act_as(log_in(login))
            assert call("GET", "/trash")["deletions"]

    def make_room(self):
        """The administrator trashes and erases /Docs, which spares Bob's deletion."""
        act_as(self.boss)
        call("DELETE", f"/trash/{trash(self.docs)}", status=204)
        upload_after_sweep(self.bob, "new.txt", meanwhile=self.check_open)
        restore(self.kept)
        assert call("GET", f"/files/{self.keep}/content") == "kept"


@contextlib.contextmanager
def office_with(memory):
    with new_data() as data, running(data, STET_MEMORY=memory):
        yield Office()
