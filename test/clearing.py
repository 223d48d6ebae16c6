#!/usr/bin/env python3
"""Clears many addresses one by one, as the tests that share a server would."""
import time

from support.catcher import greeted, keep, running, send

ADDRESSES = 20_000
MAIL = b"Subject: Hi\r\n"


def check_many_addresses(inspector):
    with greeted() as app:
        assert all(send(app, MAIL, to=[f"{number}@x"]) for number in range(ADDRESSES))

    # Each CLEAR is timed against a MARK, so that a busy machine's round trips don't count.
    seconds = 0
    for number in range(ADDRESSES):
        began = time.monotonic()
        assert inspector.ask(f"CLEAR {number}@x") == 1
        cleared = time.monotonic()
        assert inspector.ask("MARK") == ADDRESSES
        seconds += (cleared - began) - (time.monotonic() - cleared)
    assert seconds < 3, seconds
    assert inspector.ask("LIST") == []


def check_most_recipients(inspector):
    recipients = [f"{number}@x".rjust(254, "a") for number in range(1000)]
    keep([MAIL] * 20, to=recipients)
    for recipient in recipients[:-1]:
        assert inspector.ask(f"CLEAR {recipient}") == 20
    assert [found["recipients"] for found in inspector.ask("LIST")] == [recipients] * 20
    assert inspector.ask(f"CLEAR {recipients[-1]}") == 20
    assert inspector.ask("LIST") == []


with running() as inspector:
    check_many_addresses(inspector)
    check_most_recipients(inspector)
