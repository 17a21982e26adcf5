"""What the scripts about a full server share."""
import itertools

from service import CALLERS, at_once

LATER = {"from": "2030-01-01T00:00:00Z"}


def fill(write):
    """Has each caller send `write(number)` until it gets 507. Returns the numbers that were saved."""
    numbers, saved = itertools.count(), []

    def go_on(_):
        for number in numbers:
            status, reply = write(number)
            if status == 507:
                return
            assert status < 300, (number, status, reply)
            saved.append(number)

    at_once(go_on, range(CALLERS))
    return saved
