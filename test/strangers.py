"""Connections that never sign in, for the scripts that flood the server."""
import collections
import contextlib
import resource
import select
import threading

from harness import connect

# What a stranger may send, before it falls silent with its connection open.
GREETINGS = {
    "nothing": b"",
    "part of a line": b"x" * 1_000,
    "a line that's too long": b"x" * 30_000,
    "a wrong token": b"AUTH wrong\n",
    "HTTP": b"GET / HTTP/1.1\r\nHost: x\r\n\r\n",
}

# A server that's started after this inherits it.
MOST_FILES = resource.getrlimit(resource.RLIMIT_NOFILE)[1]
resource.setrlimit(resource.RLIMIT_NOFILE, (MOST_FILES, MOST_FILES))


def greet(stranger, greeting):
    with contextlib.suppress(ConnectionError):  # It may have been cut off.
        stranger.sendall(greeting)
    return stranger


def is_waiting(stranger):
    """Whether it's still open, and has been sent nothing."""
    poll = select.poll()
    poll.register(stranger, select.POLLIN)
    return not poll.poll(0)


@contextlib.contextmanager
def crowd(count, greeting=b""):
    """They all connect, and only then speak."""
    strangers = [connect() for _ in range(count)]
    try:
        for stranger in strangers:
            greet(stranger, greeting)
        yield strangers
    finally:
        for stranger in strangers:
            stranger.close()


@contextlib.contextmanager
def stream(count, greeting=b""):
    """Keeps this many open, and replaces the oldest as fast as it can, up to 20,000 times."""
    strangers = collections.deque(greet(connect(), greeting) for _ in range(count))
    is_over = threading.Event()

    def replace():
        for _ in range(20_000):
            if is_over.is_set():
                return
            strangers.popleft().close()
            strangers.append(greet(connect(), greeting))

    thread = threading.Thread(target=replace)
    thread.start()
    try:
        yield
    finally:
        is_over.set()
        thread.join()
        for stranger in strangers:
            stranger.close()
