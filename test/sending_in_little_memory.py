#!/usr/bin/env python3
"""Sends more than fits under a memory limit. Each sender has to be told what became of its mail."""
import concurrent.futures
import contextlib
import random
import smtplib

from support.catcher import connect, greeted, listed, running, send, send_alone
from support.parcels import MB, random_file, with_file


def check_one_at_a_time():
    with running("256M") as inspector, greeted() as app:
        original = random_file(20 * MB)
        ids = [send(app, with_file(original)) for _ in range(6)]
        assert ids[0] == 1 and app.noop()[0] == 250
        assert listed(inspector) == [id for id in ids if id]
        assert all(inspector.ask(f"FILE {id} 1") == original for id in ids if id)

        inspector.ask("CLEAR")
        original = random_file(36 * MB)
        if id := send(app, with_file(original)):
            assert inspector.ask(f"FILE {id} 1") == original


def check_eight_at_once():
    with running("512M") as inspector, concurrent.futures.ThreadPoolExecutor(8) as pool:
        original = random_file(36 << 20)
        ids = sorted(id for id in pool.map(send_alone, [with_file(original)] * 8) if id)
        assert ids and listed(inspector) == ids
        assert all(inspector.ask(f"FILE {id} 1") == original for id in ids)


def check_crowds(megabytes):
    """Any number of senders, with bodies of any size and any length of line."""
    draw = random.Random(megabytes)
    units = [b"x" * 76 + b"\r\n", b"x" * 100_000 + b"\r\n", b"x" * 76 + b"\n", b"x\r"]
    with running(f"{megabytes}M") as inspector, concurrent.futures.ThreadPoolExecutor(100) as pool:
        for senders in [1, 1, 1, 1, 4, 4, 20, 100]:
            largest = min(50, 4 * megabytes // senders) * MB
            drawn = [(draw.choice(units), draw.randrange(largest)) for _ in range(senders)]
            contents = [unit * (size // len(unit)) + b"\r\n" for unit, size in drawn]
            before = inspector.ask("LIST")
            kept = sorted(
                (id, len(content)) for id, content in zip(pool.map(send_alone, contents), contents) if id
            )
            since = inspector.ask("LIST")[len(before):]
            assert [(message["id"], message["size"]) for message in since] == kept

        # What was refused has left nothing behind.
        inspector.ask("CLEAR")
        assert send_alone(with_file(random_file(megabytes * MB // 16)))


def check_many_halfway():
    """Each of these holds a little memory until its dot, and together they could hold it all."""
    with running("32M") as inspector, contextlib.ExitStack() as connections:
        apps = []
        for _ in range(600):
            try:
                app = connections.enter_context(connect())
            except smtplib.SMTPConnectError as error:
                assert error.smtp_code == 421
                continue
            app.send("HELO app\r\nMAIL FROM:<>\r\nRCPT TO:<ann@x>\r\nDATA\r\n")
            assert [app.getreply()[0] for _ in range(4)] == [250, 250, 250, 354]
            app.send((b"x" * 98 + b"\r\n") * 600)
            apps.append(app)

        codes = [app.docmd(".")[0] for app in apps]
        assert len(codes) > 100 and set(codes) <= {250, 452}
        assert len(listed(inspector)) == codes.count(250)


def check_too_large_as_well():
    """A 452 would have the sender try again, though this message can never be kept."""
    with running("64M"), greeted() as app:
        for unit in [b"x" * 62 + b"\r\n", b"x" * 64]:
            app.send("MAIL FROM:<>\r\nRCPT TO:<ann@x>\r\nDATA\r\n")
            app.send(unit * ((50 << 20) // 64) + b"\r\n.\r\n")
            assert [app.getreply()[0] for _ in range(4)] == [250, 250, 354, 552]


check_one_at_a_time()
check_eight_at_once()
for megabytes in [32, 100, 256]:
    check_crowds(megabytes)
check_many_halfway()
check_too_large_as_well()
