"""Starts the built server and talks to it, for the scripts in this folder."""
import os
import socket
import subprocess

PORT = int(os.environ["PORT"])


def start_server(**settings):
    with open("staff", "w") as staff:
        staff.write("dee 2 dee-0123456789abcdef\ndan 1 dan-0123456789abcdef\n")
    command = [os.environ["PROGRAM"], "--listen", f"127.0.0.1:{PORT}", "--staff", "staff"]
    server = subprocess.Popen(command, stdout=subprocess.PIPE, env=os.environ | settings)
    assert server.stdout.readline().startswith(b"listening")
    return server


class Client:
    def __init__(self, name):
        self.stream = socket.create_connection(("127.0.0.1", PORT), timeout=60).makefile("rw")
        self.ask(f"AUTH {name}-0123456789abcdef")

    def send(self, request):
        """Returns the reply's last line, and keeps the others in `listing`."""
        self.listing = []
        print(request, file=self.stream, flush=True)
        while (line := self.stream.readline()).startswith("* "):
            self.listing.append(line[2:].strip())
        return line.strip()

    def ask(self, request):
        reply = self.send(request)
        assert reply.startswith("OK"), f"{request} got {reply}"
        return reply
