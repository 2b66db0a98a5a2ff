"""Starts the built server and talks to it, for the scripts in this folder."""
import contextlib
import os
import shutil
import socket
import subprocess

PORT = int(os.environ["PORT"])


def start_server(**settings):
    with open("staff", "w") as staff:
        staff.write("dee 2 dee-0123456789abcdef\ndan 1 dan-0123456789abcdef\n")
    command = [os.environ["PROGRAM"], "--listen", f"127.0.0.1:{PORT}", "--staff", "staff"]
    server = subprocess.Popen(command, stdout=subprocess.PIPE, env=os.environ | settings)
    assert server.stdout.readline().startswith(b"listening")
    return server


@contextlib.contextmanager
def running_server(**settings):
    """Starts with no data."""
    shutil.rmtree("data", ignore_errors=True)
    server = start_server(**settings)
    try:
        yield
    finally:
        server.kill()
        server.wait()


def connect():
    return socket.create_connection(("127.0.0.1", PORT), timeout=60)


class Client:
    def __init__(self, name, connection=None):
        self.stream = (connection or connect()).makefile("rw")
        self.ask(f"AUTH {name}-0123456789abcdef")

    def send(self, request):
        """Returns the reply's last line, and keeps the others in `listing`."""
        self.listing = []
        print(request, file=self.stream, flush=True)
        while (line := self.stream.readline()).startswith("* "):
            self.listing.append(line[2:].strip())
        return line.strip()

    def ask(self, request):
        reply = self.send(request)
        assert reply.startswith("OK"), f"{request} got {reply}"
        return reply
