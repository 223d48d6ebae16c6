#!/usr/bin/env python3
"""Sends mail that Python's own libraries wrote, and compares what comes back with what went in."""
import concurrent.futures
import email.message
import email.policy
import json
import random
import socket

from support.catcher import PORT, Inspector, connect, listed, running

WORDS = ["reset", "Zoë", "日本語", ".", "..", "=41", "a" * 50, "--", "From", "😀"]
FILE_PIECES = [b"\r\n", b"\n", b"\r", b".", b"\r\n.\r\n", b" ", b"\t", b"=", b"\0", b"\xff", b"--", b"text"]


def words(rng, most):
    return " ".join(rng.choices(WORDS, k=rng.randint(1, most)))


def check_one_message(seed):
    rng = random.Random(seed)
    subject = words(rng, 20)
    url = f"https://app.example/reset?token={rng.randbytes(60).hex()}&user={seed}"
    text = "".join(words(rng, 12) + "\n" for _ in range(5)) + f"Go to {url}.\n"
    page = f'<p><a href="{url.replace("&", "&amp;")}">Réinitialiser</a><img src="cid:logo"></p>\n'
    logo = rng.randbytes(rng.randint(1, 3000))
    files = [
        (f"{words(rng, 4)} {number}.bin", b"".join(rng.choices(FILE_PIECES, k=rng.randint(0, 400))))
        for number in range(rng.randint(0, 3))
    ]

    message = email.message.EmailMessage(email.policy.SMTP)
    message["Subject"], message["To"] = subject, "nobody@example.com"
    message.set_content(text, cte=rng.choice(["8bit", "base64", "quoted-printable"]))
    message.add_alternative(page, "html", charset="iso-8859-1", cte="quoted-printable")
    message.get_payload()[1].add_related(logo, "image", "png", cid="<logo>", filename="logo.png")
    for name, content in files:
        encoding = rng.choice(["base64", "quoted-printable"])
        message.add_attachment(content, "application", "octet-stream", filename=name, cte=encoding)
    raw = message.as_bytes()

    inspector = Inspector(port=PORT)
    with connect() as app:
        app.ehlo()
        app.user, app.password = "nobody@example.com", "secret"
        mechanism, answer = rng.choice([("PLAIN", app.auth_plain), ("LOGIN", app.auth_login)])
        assert app.auth(mechanism, answer, initial_response_ok=rng.random() < 0.5)[0] == 235
        app.sendmail("app@example.com", [f"zoe{seed}@example.com", "all@example.com"], raw)
    [found] = inspector.ask(f"WAIT 60 1 zoe{seed}@example.com")
    id = found["id"]

    # Python's writer can change the spaces where it folds a header, so its reader is the judge.
    as_read = email.message_from_bytes(raw, policy=email.policy.default)
    assert found["subject"] == as_read["Subject"].strip(), (seed, found["subject"])
    assert inspector.ask(f"RAW {id}") == raw, seed
    assert inspector.ask(f"SHOW {id}")["problems"] == [], seed
    assert inspector.ask(f"TEXT {id}") == text, seed
    assert inspector.ask(f"HTML {id}") == page, seed
    links = [(link["url"], link["text"]) for link in inspector.ask(f"LINKS {id}")]
    assert links == [(url, url), (url, "Réinitialiser")], seed
    pulled = [
        (file["name"], inspector.ask(f"FILE {id} {file['number']}"))
        for file in inspector.ask(f"FILES {id}")
    ]
    assert pulled == [("logo.png", logo)] + files, (seed, pulled[1:], files)
    wanted = {
        "subject": found["subject"],
        "text": " ".join(text.splitlines()[-2:]),
        "link": url,
        "file": pulled[-1][0],
    }
    assert inspector.ask(f"FIND {json.dumps(wanted)}") == [found], seed
    inspector.close()


def check_bare_line_feeds(inspector):
    """Python's default policy ends lines with LF, and sendmail doubles the dots after them."""
    message = email.message.EmailMessage()
    message.set_content("Hi\n.btn {}\n.\nBye\n")
    message.add_attachment(b"\n.\xff", "application", "octet-stream", filename="a.bin")
    with connect() as app:
        app.sendmail("app@example.com", ["lf@example.com"], message.as_bytes())
    [found] = inspector.ask("LIST lf@example.com")
    assert inspector.ask(f"TEXT {found['id']}") == "Hi\n.btn {}\n.\nBye\n"
    assert inspector.ask(f"FILE {found['id']} 1") == b"\n.\xff"


def check_wait_after_half_close(request):
    with socket.create_connection(("127.0.0.1", PORT)) as test:
        test.sendall(b"INSPECT\n" + request % 1 + request % 60)
        test.shutdown(socket.SHUT_WR)
        answers = test.makefile("rb")
        assert [answers.readline()[:3] for _ in range(3)] == [b"220", b"250", b"ERR"]
        with connect() as app:
            app.sendmail("", ["late@example.com"], "Subject: Late\n")
        assert b'"subject":"Late"' in answers.readline()


with running() as inspector:
    with concurrent.futures.ThreadPoolExecutor(20) as pool:
        list(pool.map(check_one_message, range(300)))
    assert listed(inspector, "LIST all@example.com") == list(range(1, 301))
    assert inspector.ask("LIST nobody@example.com") == []
    check_bare_line_feeds(inspector)
    check_wait_after_half_close(b"WAIT %d 1 late@example.com\n")
    check_wait_after_half_close(b'FIND {"to":"late@example.com","count":2,"wait":%d}\n')
