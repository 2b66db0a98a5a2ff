#!/usr/bin/env python3
"""Floods the built server with connections that never sign in, while a driver works."""
import itertools

from filling import fill_with_loads, in_eight_offices, largest_loads, longest_notes, prompts
from filling import send_until_refused, start_trip, trailer_lines
from harness import Client, connect, running_server
from strangers import GREETINGS, crowd, is_waiting, stream

FLOODS = list(itertools.product([crowd, stream], GREETINGS))


def three_car_lines():
    weights = "payload=9000 front=5000 rear=6000 top-heavy=3000"
    yield f"TRAILER rig height=4200 gap=100 ramp=none {weights}"
    for label, weight in [("L1", 2500), ("L2", 1600), ("L3", 2500)]:
        yield f"POSITION rig {label} floor=500 weight={weight} share=50"
    yield "LOAD mon rig"
    yield "ROUTE mon ash birch cedar"
    for letter, dealer, weight in [("A", "ash", 2000), ("B", "birch", 1500), ("C", "cedar", 1500)]:
        yield f"CAR mon {letter * 17} {dealer} height=1500 weight={weight}"
    yield "PLAN mon"


def silent_flood_on_a_full_server():
    with running_server(STET_MEMORY="128M"):
        office, cab = Client("dee"), Client("dan")
        for line in [*three_car_lines(), *trailer_lines("large")]:
            office.ask(line)
        for line in ["START mon", f"SCAN mon {'C' * 17}"]:
            cab.ask(line)
        fill_with_loads("large")

        with crowd(5_000):
            assert list(prompts(cab, "mon"))[-1] == "CLOSE mon cedar"
            assert cab.ask("NEXT mon") == "OK DONE -- every car is delivered"


def drive_with_extras(cab, name):
    """Finishes a trip, with a note on each car and the yard reopened once."""
    for command in prompts(cab, name):
        if command.startswith("INSPECTED"):
            cab.ask(f"DAMAGE {name} {command.split()[2]} dent")
        if command == f"CLOSE {name} yard":
            cab.ask(command)
            cab.ask(f"REOPEN {name} yard")


def every_flood_on_a_full_server():
    """A driver can do all that could be done without the flood, at each degree of fullness."""
    with running_server(STET_MEMORY="32M"):
        office, cab = Client("dee"), Client("dan")
        names = (f"trip-{number}" for number in itertools.count())
        trips = [start_trip(office, cab, next(names), 4, 4) for _ in 2 * FLOODS]
        damaged = [start_trip(office, cab, next(names), 16, 16) for _ in range(12)]

        fill_with_loads(damaged[0])
        for flood, kind in FLOODS:
            print(f"a {flood.__name__} sends {kind}, with no room for loads", flush=True)
            with flood(2_000, GREETINGS[kind]):
                drive_with_extras(cab, trips.pop())

        send_until_refused(cab, longest_notes(cab, damaged))
        for flood, kind in FLOODS:
            print(f"a {flood.__name__} sends {kind}, with no room for notes", flush=True)
            with flood(2_000, GREETINGS[kind]):
                assert list(prompts(cab, trips.pop()))[-1].startswith("CLOSE")


def server_that_fills_during_a_flood():
    with running_server(STET_MEMORY="32M"):
        office, cab = Client("dee"), Client("dan")
        trip = start_trip(office, cab, "trip", 16, 16)
        with crowd(2_000) as strangers:
            send_until_refused(office, largest_loads(trip))
            assert sum(map(is_waiting, strangers)) <= 100
            drive_with_extras(cab, trip)


def crowds_on_a_half_full_server():
    """There's room for thousands to wait, and then they all speak at once."""
    with running_server(STET_MEMORY="128M"):
        office, cab = Client("dee"), Client("dan")
        trips = [start_trip(office, cab, f"trip-{n}", 16, 16) for n in range(len(GREETINGS))]

        def add_loads(office, name):
            for line in itertools.islice(largest_loads(trips[0], name), 4_750):
                office.ask(line)

        in_eight_offices(add_loads)
        for kind, greeting in GREETINGS.items():
            print(f"a crowd sends {kind}, with half of memory used", flush=True)
            with crowd(2_700, greeting):
                drive_with_extras(cab, trips.pop())


def signing_in_with_room_to_spare():
    with running_server(STET_MEMORY="128M"):
        # A whole fleet may connect before any of it has signed in.
        for connection in [connect() for _ in range(1_000)]:
            Client("dan", connection)
        for kind, greeting in GREETINGS.items():
            print(f"a driver signs in after a crowd has sent {kind}", flush=True)
            with crowd(5_000, greeting):
                Client("dan").ask("LOADS")


silent_flood_on_a_full_server()
every_flood_on_a_full_server()
server_that_fills_during_a_flood()
crowds_on_a_half_full_server()
signing_in_with_room_to_spare()
