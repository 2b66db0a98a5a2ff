#!/usr/bin/env python3
"""Has 1,000 drivers, with a connection each, finish full trucks on a full server during floods.

Run it in an empty folder, with the built server's path in PROGRAM and a free port in PORT.
"""
import itertools
import pathlib
import sys
from concurrent.futures import ThreadPoolExecutor, wait

sys.path.insert(0, str(pathlib.Path(__file__).resolve().parent.parent / "test"))

from filling import fill_with_loads, longest_notes, prompts, send_until_refused, start_trip
from harness import Client, running_server
from strangers import GREETINGS, stream


def drive_until(cab, name, goal):
    for command in prompts(cab, name):
        if command.startswith(goal):
            return


def finish_trips(name_size, is_full_of_notes, drivers_at_once):
    office, cab = Client("dee"), Client("dan")
    trips = [start_trip(office, cab, f"{n:0{name_size}}", 16, 16) for n in range(1_000)]
    damaged = [start_trip(office, cab, f"damaged-{number}", 16, 16) for number in range(12)]
    fill_with_loads(trips[0])
    if is_full_of_notes:
        send_until_refused(cab, longest_notes(cab, damaged))

    # Every truck is loaded before any is emptied, since that's when their rows are largest.
    cabs = [Client("dan") for _ in trips]
    greetings = itertools.cycle(GREETINGS.values())
    with ThreadPoolExecutor(drivers_at_once) as pool:
        for goal in ["ARRIVE", "DONE"]:
            drives = [pool.submit(drive_until, *trip, goal) for trip in zip(cabs, trips)]
            while not all(drive.done() for drive in drives):
                with stream(5_000, next(greetings)):
                    wait(drives, timeout=2)
            for drive in drives:
                drive.result()


with running_server(STET_MEMORY="128M"):
    finish_trips(name_size=40, is_full_of_notes=False, drivers_at_once=50)
with running_server(STET_MEMORY="128M"):
    finish_trips(name_size=8, is_full_of_notes=True, drivers_at_once=8)
