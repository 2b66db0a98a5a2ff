#!/usr/bin/env python3
"""Fills the built server's memory, and then finishes the trips that were under way."""
import time

from filling import LIMITS, largest_loads, longest_notes, prompts
from filling import send_until_refused, start_trip, trailer_lines
from harness import Client, start_server


def change_lines(office, name):
    """Changes a trip that has 16 stops, and is still in the yard."""
    office.ask(f"SHOW LOAD {name}")
    vins = [line.split()[1] for line in office.listing if line.startswith("car ")]
    yield f"LEAVE {name} {vins[0]}"
    yield f"REDIRECT {name} d2 {vins[1]}"
    yield f"REROUTE {name} " + " ".join(f"d{stop}" for stop in range(2, 16))


def reopen_until_refused(cab, name, notes):
    """Memory that's freed late can let a REOPEN in just after a note was refused."""
    while (reply := cab.send(f"REOPEN {name} yard")).startswith("OK"):
        cab.ask(f"CLOSE {name} yard")
        send_until_refused(cab, notes)
    assert reply.startswith("ERR full the server is short of memory"), reply


def main():
    server = start_server(STET_MEMORY="32M")
    try:
        office, cab = Client("dee"), Client("dan")
        trips = [
            start_trip(office, cab, f"trip-{cars}-{stops}", cars, stops)
            for cars in [1, 4, 8, 12, 16]
            for stops in [1, 2, 4, 16]
        ]
        damaged = [start_trip(office, cab, f"damaged-{number}", 16, 16) for number in range(12)]
        closed = trips[-2]  # It has left the yard.
        next(command for command in prompts(cab, closed) if command.startswith("ARRIVE"))

        # Each kind of data takes whatever room the last one left.
        assert send_until_refused(office, largest_loads(trips[0])) > 8_000
        send_until_refused(office, (f"LOAD empty-{number} {trips[0]}" for number in range(90_000)))
        send_until_refused(office, (line for name in range(9_000) for line in trailer_lines(name)))
        for line in change_lines(office, trips[-1]):
            office.ask(line)
        for verb in ["REOPEN", "CLOSE"]:
            cab.ask(f"{verb} {closed} yard")
        notes = longest_notes(cab, damaged)
        assert send_until_refused(cab, notes) > 3_000
        reopen_until_refused(cab, closed, notes)

        scan = next(prompts(cab, trips[0]))
        for line in [scan, f"UN{scan}"]:
            cab.ask(line)
        for name in trips:
            assert list(prompts(cab, name))[-1].startswith("CLOSE")

        # The dispatcher can still make room.
        for name in damaged:
            if not office.ask(f"NEXT {name}").startswith("OK DONE"):
                office.ask(f"ABANDON {name} EMPTIED")
        for name in damaged + [f"old-{number}" for number in range(100)]:
            office.ask(f"REMOVE LOAD {name}")
        deadline = time.monotonic() + 20  # The memory comes back a moment after the reply.
        while office.send(f"TRAILER later {LIMITS}") != "OK" and time.monotonic() < deadline:
            time.sleep(0.1)
        start_trip(office, cab, "later", 16, 16)
    finally:
        server.kill()


main()
