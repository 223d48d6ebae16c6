"""Runs the built server for a script, and plays its clients. A message's id is always a number."""
import contextlib
import json
import os
import pathlib
import smtplib
import subprocess
import sys

sys.path.append(str(pathlib.Path(__file__).parents[2] / "client"))
from inspector import Inspector, Refused

PORT = int(os.environ["PORT"])


@contextlib.contextmanager
def running(memory=None):
    """Yields an inspector, and then checks that the server stops cleanly."""
    environment = {**os.environ, "STET_MEMORY": memory} if memory else None
    command = [os.environ["PROGRAM"], "--port", str(PORT)]
    server = subprocess.Popen(command, stdout=subprocess.PIPE, env=environment)
    try:
        assert server.stdout.readline() == f"listening on port {PORT}\n".encode()
        yield Inspector(port=PORT)
        server.terminate()
        assert server.wait(30) == 0
    finally:
        server.kill()
        server.wait()


def connect():
    return smtplib.SMTP("127.0.0.1", PORT, local_hostname="app", timeout=120)


def greeted():
    app = connect()
    app.helo()
    return app


def send(app, content, to=("ann@x",)):
    """Returns the message's id, or None if it gets a 452. Any other refusal is an SMTPDataError.

    No size is declared, so the body is always sent. This is far faster than app.sendmail.
    """
    named = "".join(f"RCPT TO:<{recipient}>\r\n" for recipient in to)
    app.send(f"MAIL FROM:<>\r\n{named}DATA\r\n")
    assert [app.getreply()[0] for _ in range(len(to) + 2)] == [250] * (len(to) + 1) + [354]
    first_dot = b"." if content.startswith(b".") else b""
    app.send(first_dot + content.replace(b"\n.", b"\n..") + b".\r\n")
    code, text = app.getreply()
    if code not in (250, 452):
        raise smtplib.SMTPDataError(code, text)
    return int(text.split()[-1]) if code == 250 else None


def send_alone(content):
    """Sends on a connection of its own, which has to go on afterward."""
    with greeted() as app:
        id = send(app, content)
        assert app.noop()[0] == 250
        return id


def keep(contents, to=("ann@x",)):
    """Sends these on a new connection, and returns their ids. Each has to be kept."""
    with greeted() as app:
        ids = [send(app, content, to) for content in contents]
    assert None not in ids
    return ids


def listed(inspector, request="LIST"):
    """Returns the ids of the messages that a request lists."""
    return [message["id"] for message in inspector.ask(request)]


def found_by(inspector, **query):
    return listed(inspector, f"FIND {json.dumps(query)}")


def refusal(inspector, request):
    """Returns the word that a request is refused with, or None if it's answered."""
    try:
        inspector.ask(request)
    except Refused as error:
        return str(error).split()[1]
