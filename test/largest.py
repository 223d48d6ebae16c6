#!/usr/bin/env python3
"""Runs the largest messages and the most mail that the default limits allow."""
import base64
import concurrent.futures
import random
import smtplib

from support.catcher import found_by, greeted, keep, refusal, running, send_alone

LARGEST = 50 << 20


def filled(head, unit):
    """Repeats `unit` to make a message of nearly the largest size."""
    return head + unit * ((LARGEST - len(head) - 2) // len(unit)) + b"\r\n"


def is_too_large(content):
    try:
        send_alone(content)
    except smtplib.SMTPDataError as error:
        return error.smtp_code == 552
    return False


def check_largest_file(inspector):
    original = random.Random(1).randbytes(36 << 20)
    head = b"Content-Type: application/pdf\r\nContent-Transfer-Encoding: base64\r\n\r\n"
    [id] = keep([head + base64.encodebytes(original).replace(b"\n", b"\r\n")])
    assert [file["size"] for file in inspector.ask(f"FILES {id}")] == [len(original)]
    assert inspector.ask(f"FILE {id} 1") == original == inspector.ask(f"PART {id} 1")


def check_longest_line(inspector):
    # JSON needs six bytes for each of these, so this is also the largest answer.
    content = filled(b"Content-Type: text/plain\r\n\r\n", b"\1")
    assert is_too_large(b"x" + content)
    [id] = keep([content])
    assert inspector.ask(f"SHOW {id}")["size"] == LARGEST
    assert inspector.ask(f"RAW {id}") == content
    assert inspector.ask(f"TEXT {id}") == "\1" * content.count(1) + "\n"
    assert found_by(inspector, text="\1" * 300 + " ") == [id]


def check_most_dots(inspector):
    # With its dots doubled, this is sent as one line of 75 MiB.
    content = filled(b"Content-Type: text/csv\n", b"\n.")
    assert is_too_large(b"xx" + content)
    [id] = keep([content])
    assert inspector.ask(f"RAW {id}") == content
    assert inspector.ask(f"SHOW {id}")["problems"] == ["ambiguous_dots"]
    assert refusal(inspector, f"FILE {id} 1") == "damaged"


def check_most_links(inspector):
    head, link = b"Content-Type: text/html\r\n\r\n", b"<a href=/a>" + b"x" * 500 + b"</a>\r\n"
    [id] = keep([head + link * 100_000])
    assert len(inspector.ask(f"LINKS {id}")) == 100_000
    assert len(inspector.ask(f"HTML {id}")) == (len(link) - 1) * 100_000
    assert found_by(inspector, link="/a") == [id]
    [id] = keep([head + link * 100_001])
    assert refusal(inspector, f"LINKS {id}") == "too_complex"
    assert refusal(inspector, 'FIND {"link":"/a"}') == "too_complex"


def check_crafted_messages(inspector):
    for content in [
        filled(b"", b"a:\r\n"),
        filled(b"Content-Type: multipart/mixed; boundary=b\r\n\r\n", b"--b\r\n\r\n"),
        filled(b"a: " + b"x" * 900_000 + b"\r\n\r\n", b"begin 644 a\r\n#86)C\r\n`\r\nend\r\nx\r\n"),
    ]:
        [id] = keep([content])
        assert refusal(inspector, f"FILES {id}") == "too_complex"
        assert refusal(inspector, f'FIND {{"file":"a","after":{id - 1}}}') == "too_complex"
        assert inspector.ask(f"RAW {id}") == content


def check_full_of_large_messages(inspector):
    content = filled(b"\r\n", b"x" * 998 + b"\r\n")
    with concurrent.futures.ThreadPoolExecutor(6) as pool:
        ids = list(pool.map(send_alone, [content] * 24))
    assert ids.count(None) == 4, ids
    assert len(inspector.ask("LIST ann@x")) == 20
    assert len(found_by(inspector, text="x x")) == 20
    assert inspector.ask("CLEAR ann@x") == 20
    keep([content])


def check_many_messages(inspector):
    keep([b"\r\n"], to=[f"{number}@x".rjust(254, "a") for number in range(1000)])
    assert len(inspector.ask("LIST " + "999@x".rjust(254, "a"))[0]["recipients"]) == 1000

    with greeted() as app:
        for _ in range(200):
            app.send(b"MAIL FROM:<>\r\nRCPT TO:<ann@x>\r\nDATA\r\nSubject: Hi\r\n.\r\n" * 500)
            assert [app.getreply()[0] for _ in range(2000)] == [250, 250, 354, 250] * 500
    assert len(inspector.ask("WAIT 0 100000 ann@x")) == 100_000
    assert len(found_by(inspector, headers={"subject": "Hi"}, count=100_000, wait=0)) == 100_000
    assert inspector.ask("CLEAR ann@x") == 100_000
    assert len(inspector.ask("LIST")) == 1


with running() as inspector:
    for check in [
        check_largest_file,
        check_longest_line,
        check_most_dots,
        check_most_links,
        check_crafted_messages,
        check_full_of_large_messages,
        check_many_messages,
    ]:
        check(inspector)
        inspector.ask("CLEAR")
