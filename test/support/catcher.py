"""Runs the built server for a script."""
import contextlib
import os
import pathlib
import smtplib
import subprocess
import sys

sys.path.append(str(pathlib.Path(__file__).parents[2] / "client"))
from inspector import Inspector, Refused

PORT = int(os.environ["PORT"])


@contextlib.contextmanager
def running(memory=None):
    """Yields an inspector, and then checks that the server stops cleanly."""
    environment = {**os.environ, "STET_MEMORY": memory} if memory else None
    command = [os.environ["PROGRAM"], "--port", str(PORT)]
    server = subprocess.Popen(command, stdout=subprocess.PIPE, env=environment)
    try:
        assert server.stdout.readline() == f"listening on port {PORT}\n".encode()
        yield Inspector(port=PORT)
        server.terminate()
        assert server.wait(30) == 0
    finally:
        server.kill()
        server.wait()


def connect():
    return smtplib.SMTP("127.0.0.1", PORT, local_hostname="app", timeout=120)


def refusal(inspector, request):
    """Returns the word that a request is refused with, or None if it's answered."""
    try:
        inspector.ask(request)
    except Refused as error:
        return str(error).split()[1]
