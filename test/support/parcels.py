"""Writes and sends large messages, for the scripts that run under a memory limit."""
import base64
import random

MB = 1_000_000


def random_file(size):
    return random.Random(size).randbytes(size)


def with_file(original):
    head = b"Content-Type: multipart/mixed; boundary=b\n\n--b\n\nSee the file.\n--b\n"
    head += b"Content-Type: application/pdf\nContent-Transfer-Encoding: base64\n\n"
    return (head + base64.encodebytes(original) + b"--b--\n").replace(b"\n", b"\r\n")


def send(app, content, recipient="ann@x"):
    """Returns the message's id, or None if it gets a 452. No line of it may begin with a dot."""
    app.send(f"MAIL FROM:<>\r\nRCPT TO:<{recipient}>\r\nDATA\r\n")
    assert [app.getreply()[0] for _ in range(3)] == [250, 250, 354]
    app.send(content + b".\r\n")
    code, text = app.getreply()
    assert code in (250, 452), (code, text)
    return int(text.split()[-1]) if code == 250 else None


def listed(inspector):
    return [message["id"] for message in inspector.ask("LIST")]
