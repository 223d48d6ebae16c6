"""Writes large messages, for the scripts that run under a memory limit."""
import base64
import random

MB = 1_000_000


def random_file(size):
    return random.Random(size).randbytes(size)


def with_file(original):
    head = b"Content-Type: multipart/mixed; boundary=b\n\n--b\n\nSee the file.\n--b\n"
    head += b"Content-Type: application/pdf\nContent-Transfer-Encoding: base64\n\n"
    return (head + base64.encodebytes(original) + b"--b--\n").replace(b"\n", b"\r\n")
