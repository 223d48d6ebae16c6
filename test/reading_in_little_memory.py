#!/usr/bin/env python3
"""Fills the server under a memory limit. All that it accepted has to stay readable."""
import time

from support.catcher import connect, running
from support.parcels import MB, random_file, send, with_file


def promptly(inspector, request):
    began = time.monotonic()
    answer = inspector.ask(request)
    assert time.monotonic() - began < 10, request
    return answer


def fill(app, content):
    while send(app, content, "filler@x"):
        pass


def check_full_of_files():
    with running("512M") as inspector, connect() as app:
        app.helo()
        assert send(app, b"\r\nYour code 1234\r\n") == 1
        original = random_file(10 * MB)
        content = with_file(original)
        ids = [send(app, content) for _ in range(30)]
        assert all(ids[:10])
        fill(app, with_file(random_file(100_000)))

        for id in filter(None, ids):
            assert promptly(inspector, f"RAW {id}") == content
            assert promptly(inspector, f"FILE {id} 1") == original
        assert [found["id"] for found in promptly(inspector, 'FIND {"text":"code 1234"}')] == [1]

        inspector.ask("CLEAR")
        assert send(app, content)


check_full_of_files()
