"""What the scripts about a full server share."""
import itertools

from service import CALLERS, at_once

LARGE_INPUT = "x" * 8000
LATER = {"from": "2030-01-01T00:00:00Z"}


def fill(write):
    """Has each caller send `write(number)` until it gets 507. Returns the numbers that were saved."""
    numbers, saved = itertools.count(), []

    def go_on(_):
        for number in numbers:
            status, reply = write(number)
            if status == 507:
                return
            assert status < 300, (number, status, reply)
            saved.append(number)

    at_once(go_on, range(CALLERS))
    return saved


def submit_large_job(team, name, number):
    return team.send("POST", f"/classes/{name}/jobs", {"key": str(number), "input": LARGE_INPUT})


class Backlog:
    """Masks a team's class `backlog`, so that large jobs can pile up in it."""

    def __init__(self, team):
        self.team, self.mask = team, team.mask("backlog")
        self.numbers = itertools.count()

    def submit(self, _):
        return submit_large_job(self.team, "backlog", next(self.numbers))

    def add(self, count):
        at_once(self.submit, range(count))

    def fill(self):
        """Adds jobs until the server is full, and returns how many."""
        return len(fill(self.submit))
