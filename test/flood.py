#!/usr/bin/env python3
"""Floods the built server with connections that never sign in, while a driver works."""
import resource
import socket

from filling import fill_with_loads, prompts, trailer_lines
from harness import PORT, Client, start_server


def three_car_lines():
    yield "TRAILER rig height=4200 gap=100 ramp=none payload=9000 front=5000 rear=6000 top-heavy=3000"
    for label, weight in [("L1", 2500), ("L2", 1600), ("L3", 2500)]:
        yield f"POSITION rig {label} floor=500 weight={weight} share=50"
    yield "LOAD mon rig"
    yield "ROUTE mon ash birch cedar"
    for letter, dealer, weight in [("A", "ash", 2000), ("B", "birch", 1500), ("C", "cedar", 1500)]:
        yield f"CAR mon {letter * 17} {dealer} height=1500 weight={weight}"
    yield "PLAN mon"


def silent_flood_on_a_full_server():
    server = start_server(STET_MEMORY="128M")
    try:
        office, cab = Client("dee"), Client("dan")
        for line in [*three_car_lines(), *trailer_lines("large")]:
            office.ask(line)
        for line in ["START mon", f"SCAN mon {'C' * 17}"]:
            cab.ask(line)
        fill_with_loads("large")

        strangers = [socket.create_connection(("127.0.0.1", PORT), 60) for _ in range(5_000)]
        assert list(prompts(cab, "mon"))[-1] == "CLOSE mon cedar"
        assert cab.ask("NEXT mon") == "OK DONE -- every car is delivered"
        for stranger in strangers:
            stranger.close()
    finally:
        server.kill()
        server.wait()


def main():
    most_files = resource.getrlimit(resource.RLIMIT_NOFILE)[1]
    resource.setrlimit(resource.RLIMIT_NOFILE, (most_files, most_files))
    silent_flood_on_a_full_server()


main()
