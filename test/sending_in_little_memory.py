#!/usr/bin/env python3
"""Sends more than fits under a memory limit. Each sender has to be told what became of its mail."""
import concurrent.futures

from support.catcher import connect, running
from support.parcels import MB, listed, random_file, send, with_file


def send_alone(content):
    """Sends on a connection of its own, which has to go on afterward."""
    with connect() as app:
        app.helo()
        id = send(app, content)
        assert app.noop()[0] == 250
        return id


def check_one_at_a_time():
    with running("256M") as inspector, connect() as app:
        app.helo()
        original = random_file(20 * MB)
        ids = [send(app, with_file(original)) for _ in range(6)]
        assert ids[0] == 1 and app.noop()[0] == 250
        assert listed(inspector) == [id for id in ids if id]
        assert all(inspector.ask(f"FILE {id} 1") == original for id in ids if id)

        inspector.ask("CLEAR")
        original = random_file(36 * MB)
        if id := send(app, with_file(original)):
            assert inspector.ask(f"FILE {id} 1") == original


def check_eight_at_once():
    with running("512M") as inspector, concurrent.futures.ThreadPoolExecutor(8) as pool:
        original = random_file(36 << 20)
        ids = sorted(id for id in pool.map(send_alone, [with_file(original)] * 8) if id)
        assert ids and listed(inspector) == ids
        assert all(inspector.ask(f"FILE {id} 1") == original for id in ids)


check_one_at_a_time()
check_eight_at_once()
