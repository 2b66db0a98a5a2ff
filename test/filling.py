"""Enters trips, and fills the server's memory, for the scripts in this folder."""
import itertools
from concurrent.futures import ThreadPoolExecutor

from harness import Client

LIMITS = "height=4000 gap=100 ramp=L1 payload=30000 front=30000 rear=30000 top-heavy=30000"
VINS = (f"WVWZZZ1KZAW{number:06}" for number in itertools.count())


def trailer_lines(name):
    yield f"TRAILER {name} {LIMITS}"
    for bay in range(1, 9):
        yield f"POSITION {name} U{bay} floor=2100 weight=2000 share=50"
        yield f"POSITION {name} L{bay} floor=500 weight=2000 share=50"


def load_lines(name, trailer, cars, stops):
    yield f"LOAD {name} {trailer}"
    yield f"ROUTE {name} " + " ".join(f"d{stop}" for stop in range(stops))
    for car in range(cars):
        yield f"CAR {name} {next(VINS)} d{car % stops} height=1500 weight=1500"
    yield f"PLAN {name}"


def start_trip(office, cab, name, cars, stops):
    for line in [*trailer_lines(name), *load_lines(name, name, cars, stops)]:
        office.ask(line)
    cab.ask(f"START {name}")
    return name


def prompts(cab, name):
    """Yields each prompted command, and then sends it."""
    reply = cab.ask(f"NEXT {name}")
    while (command := reply[3:].split(" -- ")[0]) != "DONE":
        yield command
        reply = cab.ask(command)


def send_until_refused(client, lines):
    """Returns how many were accepted."""
    for count, reply in enumerate(map(client.send, lines)):
        if not reply.startswith("OK"):
            assert reply.startswith("ERR full the server is short of memory"), reply
            return count
    raise AssertionError("memory wasn't filled")


def largest_loads(trailer, prefix="old"):
    for number in range(2_000):
        yield from load_lines(f"{prefix}-{number}", trailer, 16, 16)


def in_eight_offices(work):
    """That's faster than one, which spends most of its time waiting for the disk."""
    with ThreadPoolExecutor(8) as pool:
        list(pool.map(lambda number: work(Client("dee"), f"old-{number}"), range(8)))


def fill_with_loads(trailer):
    in_eight_offices(lambda office, name: send_until_refused(office, largest_loads(trailer, name)))


def longest_notes(cab, names):
    for name in names:
        for command in prompts(cab, name):
            if command.startswith("INSPECTED"):
                for number in range(100):
                    yield f"DAMAGE {name} {command.split()[2]} {number:0500}"
