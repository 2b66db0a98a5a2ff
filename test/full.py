#!/usr/bin/env python3
"""Fills the built server's memory, and then finishes the trips that were under way."""
import itertools
import time

from harness import Client, start_server

LIMITS = "height=4000 gap=100 ramp=L1 payload=30000 front=30000 rear=30000 top-heavy=30000"
VINS = (f"WVWZZZ1KZAW{number:06}" for number in itertools.count())


def trailer_lines(name):
    yield f"TRAILER {name} {LIMITS}"
    for bay in range(1, 9):
        yield f"POSITION {name} U{bay} floor=2100 weight=2000 share=50"
        yield f"POSITION {name} L{bay} floor=500 weight=2000 share=50"


def load_lines(name, trailer, cars, stops):
    yield f"LOAD {name} {trailer}"
    yield f"ROUTE {name} " + " ".join(f"d{stop}" for stop in range(stops))
    for car in range(cars):
        yield f"CAR {name} {next(VINS)} d{car % stops} height=1500 weight=1500"
    yield f"PLAN {name}"


def start_trip(office, cab, name, cars, stops):
    for line in [*trailer_lines(name), *load_lines(name, name, cars, stops)]:
        office.ask(line)
    cab.ask(f"START {name}")
    return name


def prompts(cab, name):
    """Yields each prompted command, and then sends it."""
    reply = cab.ask(f"NEXT {name}")
    while (command := reply[3:].split(" -- ")[0]) != "DONE":
        yield command
        reply = cab.ask(command)


def send_until_refused(client, lines):
    """Returns how many were accepted."""
    for count, reply in enumerate(map(client.send, lines)):
        if not reply.startswith("OK"):
            assert reply.startswith("ERR full the server is short of memory"), reply
            return count
    raise AssertionError("memory wasn't filled")


def largest_loads(trailer):
    for number in range(2_000):
        yield from load_lines(f"old-{number}", trailer, 16, 16)


def longest_notes(cab, names):
    for name in names:
        for command in prompts(cab, name):
            if command.startswith("INSPECTED"):
                for number in range(100):
                    yield f"DAMAGE {name} {command.split()[2]} {number:0500}"


def change_lines(office, name):
    """Changes a trip that has 16 stops, and is still in the yard."""
    office.ask(f"SHOW LOAD {name}")
    vins = [line.split()[1] for line in office.listing if line.startswith("car ")]
    yield f"LEAVE {name} {vins[0]}"
    yield f"REDIRECT {name} d2 {vins[1]}"
    yield f"REROUTE {name} " + " ".join(f"d{stop}" for stop in range(2, 16))


def reopen_until_refused(cab, name, notes):
    """Memory that's freed late can let a REOPEN in just after a note was refused."""
    while (reply := cab.send(f"REOPEN {name} yard")).startswith("OK"):
        cab.ask(f"CLOSE {name} yard")
        send_until_refused(cab, notes)
    assert reply.startswith("ERR full the server is short of memory"), reply


def main():
    server = start_server(STET_MEMORY="32M")
    try:
        office, cab = Client("dee"), Client("dan")
        trips = [
            start_trip(office, cab, f"trip-{cars}-{stops}", cars, stops)
            for cars in [1, 4, 8, 12, 16]
            for stops in [1, 2, 4, 16]
        ]
        damaged = [start_trip(office, cab, f"damaged-{number}", 16, 16) for number in range(12)]
        closed = trips[-2]  # It has left the yard.
        next(command for command in prompts(cab, closed) if command.startswith("ARRIVE"))

        # Each kind of data takes whatever room the last one left.
        assert send_until_refused(office, largest_loads(trips[0])) > 8_000
        send_until_refused(office, (f"LOAD empty-{number} {trips[0]}" for number in range(90_000)))
        send_until_refused(office, (line for name in range(9_000) for line in trailer_lines(name)))
        for line in change_lines(office, trips[-1]):
            office.ask(line)
        for verb in ["REOPEN", "CLOSE"]:
            cab.ask(f"{verb} {closed} yard")
        notes = longest_notes(cab, damaged)
        assert send_until_refused(cab, notes) > 3_000
        reopen_until_refused(cab, closed, notes)

        scan = next(prompts(cab, trips[0]))
        for line in [scan, f"UN{scan}"]:
            cab.ask(line)
        for name in trips:
            assert list(prompts(cab, name))[-1].startswith("CLOSE")

        # The dispatcher can still make room.
        for name in damaged:
            if not office.ask(f"NEXT {name}").startswith("OK DONE"):
                office.ask(f"ABANDON {name} EMPTIED")
        for name in damaged + [f"old-{number}" for number in range(100)]:
            office.ask(f"REMOVE LOAD {name}")
        deadline = time.monotonic() + 20  # The memory comes back a moment after the reply.
        while office.send(f"TRAILER later {LIMITS}") != "OK" and time.monotonic() < deadline:
            time.sleep(0.1)
        start_trip(office, cab, "later", 16, 16)
    finally:
        server.kill()


main()
