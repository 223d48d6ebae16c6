#!/usr/bin/env python3
"""Clears many addresses one by one, as the tests that share a server would."""
import time

from support.catcher import connect, running

ADDRESSES = 20_000


def send(envelopes):
    with connect() as app:
        app.helo()
        for recipients in envelopes:
            named = "".join(f"RCPT TO:<{recipient}>\r\n" for recipient in recipients)
            app.send(f"MAIL FROM:<>\r\n{named}DATA\r\nSubject: Hi\r\n.\r\n")
            assert [app.getreply()[0] for _ in range(len(recipients) + 3)][-1] == 250


def check_many_addresses(inspector):
    send([f"{number}@x"] for number in range(ADDRESSES))

    # Each CLEAR is timed against a MARK, so that a busy machine's round trips don't count.
    seconds = 0
    for number in range(ADDRESSES):
        began = time.monotonic()
        assert inspector.ask(f"CLEAR {number}@x") == 1
        cleared = time.monotonic()
        assert inspector.ask("MARK") == ADDRESSES
        seconds += (cleared - began) - (time.monotonic() - cleared)
    assert seconds < 3, seconds
    assert inspector.ask("LIST") == []


def check_most_recipients(inspector):
    recipients = [f"{number}@x".rjust(254, "a") for number in range(1000)]
    send([recipients] * 20)
    for recipient in recipients[:-1]:
        assert inspector.ask(f"CLEAR {recipient}") == 20
    assert [found["recipients"] for found in inspector.ask("LIST")] == [recipients] * 20
    assert inspector.ask(f"CLEAR {recipients[-1]}") == 20
    assert inspector.ask("LIST") == []


with running() as inspector:
    check_many_addresses(inspector)
    check_most_recipients(inspector)
