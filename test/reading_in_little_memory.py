#!/usr/bin/env python3
"""Fills the server under a memory limit. All that it accepted has to stay readable."""
import base64
import contextlib
import time

from support.catcher import greeted, refusal, running, send
from support.parcels import MB, random_file, with_file


def promptly(inspector, request):
    began = time.monotonic()
    answer = inspector.ask(request)
    assert time.monotonic() - began < 10, request
    return answer


def fill(app, content):
    while send(app, content, to=["filler@x"]):
        pass


def check_full_of_files():
    with running("512M") as inspector, greeted() as app:
        assert send(app, b"\r\nYour code 1234\r\n") == 1
        original = random_file(10 * MB)
        content = with_file(original)
        ids = [send(app, content) for _ in range(30)]
        assert all(ids[:10])
        fill(app, with_file(random_file(100_000)))

        for id in filter(None, ids):
            assert promptly(inspector, f"RAW {id}") == content
            assert promptly(inspector, f"FILE {id} 1") == original
        assert [found["id"] for found in promptly(inspector, 'FIND {"text":"code 1234"}')] == [1]

        inspector.ask("CLEAR")
        assert send(app, content)


def repeated(header, line, size):
    return header.replace("\n", "\r\n").encode() + b"\r\n" + (line + b"\r\n") * (size // (len(line) + 2))


def in_base64(header, line, size):
    body = base64.encodebytes(repeated("", line, size * 57 // 78)).replace(b"\n", b"\r\n")
    return repeated(f"{header}Content-Transfer-Encoding: base64\n", b"", 0) + body


def many_files(size):
    part = b"--b\r\nContent-Type: image/png; name=a.png\r\n\r\n" + b"x" * (size // 20_000)
    head = repeated("Content-Type: multipart/mixed; boundary=b\n", part, min(size, 9999 * len(part)))
    return head + b"--b--\r\n"


# Each kind of message takes a different multiple of its size to read.
THAI_PAGE, THAI = "Content-Type: text/html; charset=windows-874\n", "สวัสดี".encode("cp874") * 12
KINDS = {
    "file": lambda size: with_file(random_file(size * 57 // 78)),
    "unencoded file": lambda size: repeated("Content-Type: text/csv\n", b"1,2,3,4,5,6", size),
    "many files": many_files,
    "text": lambda size: repeated("", b'A "quoted" line of an ordinary log', size),
    "control characters": lambda size: repeated("", b"\x1b" * 76, size),
    "page in a narrow charset": lambda size: repeated(THAI_PAGE, THAI, size),
    "the same in Base64": lambda size: in_base64(THAI_PAGE, THAI, size),
    "links": lambda size: repeated("", b"http://x/" + b"a" * (size // 99_000), size),
}


def check_every_kind(megabytes):
    """Sends about the largest of each kind that's accepted, and then as much more as is."""
    with running(f"{megabytes}M") as inspector, greeted() as app:
        for kind, write in KINDS.items():
            size = megabytes * MB // 5
            while not (id := send(app, content := write(size))):
                size = size * 4 // 5
                assert size > megabytes * MB // 100, kind
            for filler_size in [MB, 20_000, 100]:
                fill(app, repeated("Content-Type: image/png\n", b"x" * 76, filler_size))

            assert inspector.ask(f"RAW {id}") == content, kind
            for view in ["SHOW", "TEXT", "HTML", "LINKS"]:
                inspector.ask(f"{view} {id}")
            assert inspector.ask(f"PART {id} 1")
            for file in inspector.ask(f"FILES {id}")[:1]:
                assert len(inspector.ask(f"FILE {id} 1")) == file["size"], kind
            for condition in ['"text":"z z"', '"link":"z z"', '"file":"z"', '"headers":{"z":"z"}']:
                assert inspector.ask(f"FIND {{{condition}}}") == [], kind

            # Clearing it frees the memory that was kept for reading it, as well as its own.
            assert inspector.ask("CLEAR ann@x") == 1
            assert send(app, with_file(random_file(size // 4))), kind
            inspector.ask("CLEAR")


def check_idle_clients():
    with running("16M") as inspector, greeted() as app, contextlib.ExitStack() as idle:
        content = with_file(random_file(MB // 2))
        id = send(app, content)
        fill(app, b"\r\nHi\r\n")
        for _ in range(50):
            idle.enter_context(greeted())
        assert promptly(inspector, f"RAW {id}") == content


def check_crafted_message():
    """It's too complex, and not a sign that the server is busy, however much else is kept."""
    with running("256M") as inspector, greeted() as app:
        content = repeated(f"a: {'x' * 100_000}\n", b"begin 644 a\r\n#86)C\r\nend\r\nx", 200_000)
        id = send(app, content)
        for size in [MB, 20_000]:
            fill(app, with_file(random_file(size)))
        assert refusal(inspector, f"TEXT {id}") == "too_complex"
        assert refusal(inspector, 'FIND {"text":"x"}') == "too_complex"
        assert inspector.ask(f"RAW {id}") == content


def check_plenty():
    """This is as many as --max-total-size allows."""
    with running("2G"), greeted() as app:
        content = with_file(random_file(36 << 20))
        assert all(send(app, content) for _ in range(20))


check_full_of_files()
for megabytes in [32, 256]:
    check_every_kind(megabytes)
check_idle_clients()
check_crafted_message()
check_plenty()
