"""A client for the mail catcher's inspection mode, to copy into a Python test suite."""
import json
import socket


class Refused(Exception):
    """The server's answer was an error, or there was none."""


class Inspector:
    def __init__(self, host="127.0.0.1", port=1025):
        with socket.create_connection((host, port)) as connection:
            self.stream = connection.makefile("rwb")
        self.stream.readline()  # The greeting.
        reply = self._exchange("INSPECT")
        if not reply.startswith("250 "):
            raise Refused(reply)

    def ask(self, request):
        """Returns the answer's JSON value, or its bytes."""
        reply = self._exchange(request)
        kind, _, rest = reply.partition(" ")
        if kind == "OK":
            return json.loads(rest)
        if kind != "BYTES":
            raise Refused(reply)
        content = self.stream.read(int(rest))
        if len(content) < int(rest):
            raise Refused("the answer was cut off")
        return content

    def close(self):
        self.stream.close()

    def _exchange(self, line):
        self.stream.write(line.encode() + b"\r\n")
        self.stream.flush()
        return self.stream.readline().decode().rstrip()
