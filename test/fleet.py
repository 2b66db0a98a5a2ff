#!/usr/bin/env python3
"""Runs the built server at its largest: sixteen trucks at once, each with 16 cars for 16 dealers.

The server is killed once they're loaded. Each driver obeys the prompts, while a model of the truck
that shares no code with the server checks every list, every move and every departure. Four of the
trips are changed at random as they go, and have scans taken back and stops reopened.
"""
import math
import random
import re
import time
from concurrent.futures import ThreadPoolExecutor

from harness import Client, start_server

LIMITS = {"height": 4050, "payload": 33000, "front": 11500, "rear": 22000, "top-heavy": 500}
GAP, RAMP = 80, 5
POSITIONS = {
    f"{deck}{bay}": {"floor": floor, "weight": weight, "share": 115 - 18 * bay}
    for deck, floor, weight in [("U", 1900, 2100), ("L", 500, 2600)]
    for bay in range(1, 9)
}

# This trailer's first bay is ahead of the kingpin, where the last car aboard would lift the rear.
STRICT_LIMITS = LIMITS | {"front": 12500, "lift": 50}
CHANGES = {
    "U1": {"share": 110, "highest": 2150},
    "L1": {"share": 110},
    "U3": {"highest": 2300},
    "U8": {"highest": 2430},
}
STRICT_POSITIONS = {label: usual | CHANGES.get(label, {}) for label, usual in POSITIONS.items()}


def fields(values):
    return " ".join(f"{key}={value}" for key, value in values.items())


class Truck:
    def __init__(self, number, limits, positions):
        rng = random.Random(number)
        self.name = f"truck-{number}"
        self.limits, self.positions = limits, positions
        self.route = ["yard"] + [f"dealer-{stop}" for stop in range(1, 17)]
        self.cars = {
            f"WVWZZZ1KZAW{number:03}{stop:03}": {
                "stop": stop,
                "height": rng.randint(1400, 1850),
                "weight": rng.randint(1200, 2400),
            }
            for stop in range(1, 17)
        }
        self.aboard, self.straps = {}, {}
        self.floors = {label: position["floor"] for label, position in self.positions.items()}
        self.left_at = dict.fromkeys(self.cars, 0)
        self.stop, self.scanned = 0, None
        self.listed = []  # the moves that were listed for this stop, and haven't been made

    def dispatch(self):
        office, name = Client("dee"), self.name
        office.ask(f"TRAILER {name} gap={GAP} ramp=L{RAMP} {fields(self.limits)}")
        for label, position in self.positions.items():
            office.ask(f"POSITION {name} {label} {fields(position)}")
        office.ask(f"LOAD {name} {name}")
        office.ask(f"ROUTE {name} {' '.join(self.route[1:])}")
        for vin, car in self.cars.items():
            dealer = self.route[car["stop"]]
            office.ask(f"CAR {name} {vin} {dealer} height={car['height']} weight={car['weight']}")
        began = time.monotonic()
        office.ask(f"PLAN {name}")
        print(f"{name} was planned in {time.monotonic() - began:.1f} s")
        cab = Client("dan")
        cab.ask(f"START {name}")
        self.listed = cab.listing

    def drive_until(self, last_verb):
        cab = Client("dan")
        reply = cab.ask(f"NEXT {self.name}")
        while (command := reply[3:].split(" -- ")[0]).split()[0] != last_verb:
            verb, _, subject, *_ = command.split()
            if verb != "CLOSE":
                early = cab.send(f"CLOSE {self.name} {self.route[self.stop]}")
                assert early.startswith("ERR order"), early
            self.obey(verb, subject, reply)
            reply = cab.ask(command)
            if verb == "ARRIVE":
                self.listed = cab.listing
            assert cab.ask(f"MOVES {self.name}") == reply and cab.listing == self.listed
            reply = self.after_step(cab, verb, reply)

    def after_step(self, cab, verb, prompt):
        """Returns the prompt to follow next."""
        return prompt

    def obey(self, verb, subject, prompt):
        self.set_upper_deck(prompt)
        if verb == "SCAN":
            self.scanned = subject
        elif verb == "PARKED":
            self.check_way(subject)
            assert subject not in self.aboard and self.left_at.pop(self.scanned) == self.stop
            self.aboard[subject], self.straps[subject] = self.scanned, 0
            self.check_listed(verb, subject, prompt)
        elif verb == "UNLOADED":
            self.check_way(subject)
            assert self.aboard.pop(subject) == self.scanned
            self.left_at[self.scanned] = self.stop
            self.check_listed(verb, subject, prompt)
        elif verb == "STRAP":
            self.straps[subject] += 1
        elif verb == "CLOSE":
            assert not self.listed, self.listed
            self.check_departure(prompt)
        elif verb == "ARRIVE":
            self.stop = self.route.index(subject)

    def set_upper_deck(self, prompt):
        """The deck stays where it is until a prompt says otherwise."""
        for label, height in re.findall(r"(U\d)=(\d+)", prompt):
            assert int(height) <= self.positions[label].get("highest", math.inf), prompt
            self.floors[label] = max(int(height), self.floors[label] if "at least" in prompt else 0)

    def check_listed(self, verb, label, prompt):
        stop = self.cars[self.scanned]["stop"]
        car, dealer = f"{label} {self.scanned}", self.route[stop]
        if verb == "PARKED":
            line = f"{'reload' if self.stop else 'load'} {car} for {dealer}"
        elif stop == self.stop:
            line = f"deliver {car} to {dealer}"
        else:
            line = f"unload {car} temporarily"
        assert self.listed.pop(0) == line, line
        assert prompt.endswith("hand it over") == (stop == self.stop), prompt

    def check_way(self, label):
        way = [f"{label[0]}{bay}" for bay in range(int(label[1]) + 1, 9)]
        if label[0] == "U":
            way += [f"L{bay}" for bay in range(RAMP, 9)]
        assert not any(other in self.aboard for other in way), f"{label} is blocked"
        if label[0] == "L":
            for lower in [label] + way:
                roof = self.floors[lower] + self.cars[self.scanned]["height"]
                assert roof + GAP <= self.floors[f"U{lower[1]}"], f"U{lower[1]} is too low to pass"

    def check_departure(self, prompt):
        stops = {vin: car["stop"] for vin, car in self.cars.items()}
        assert self.left_at == {vin: stop for vin, stop in stops.items() if stop <= self.stop}

        floors, limits = self.floors, self.limits
        decks, front = {"U": 0, "L": 0}, 0
        for label, vin in self.aboard.items():
            car, position = self.cars[vin], self.positions[label]
            assert self.straps[label] == 4 and car["weight"] <= position["weight"]
            assert floors[label] >= position["floor"]
            ceiling = limits["height"] if label[0] == "U" else floors[f"U{label[1]}"] - GAP
            assert floors[label] + car["height"] <= ceiling
            decks[label[0]] += car["weight"]
            front += car["weight"] * position["share"]
        roofs = [floors[label] + self.cars[vin]["height"] for label, vin in self.aboard.items()]
        assert prompt.endswith(f"travel at a height of {max(*floors.values(), *roofs)} mm"), prompt
        payload = decks["U"] + decks["L"]
        assert max(floors.values()) <= limits["height"] and payload <= limits["payload"]
        assert front <= 100 * limits["front"] and 100 * payload - front <= 100 * limits["rear"]
        assert decks["U"] - decks["L"] <= limits["top-heavy"]
        assert min(front, 100 * payload - front) >= -100 * limits.get("lift", math.inf)


class ChangedTruck(Truck):
    """Its dispatcher keeps sending changes, and works out which of them have to be refused.

    Its driver takes back some scans, and reopens the yard, the last dealer and some other stops.
    """

    def __init__(self, number, limits, positions):
        super().__init__(number, limits, positions)
        self.rng = random.Random(number)
        self.first_dealers = self.dealers()
        self.left_in_yard, self.legs_begun = [], []
        self.reopened = set()  # the stops
        self.unscanned = set()  # the commands that were being prompted for
        self.accepted = set()  # the commands that have worked
        self.unloads_promised = None  # by the latest change, less those that have been made since

    def dealers(self):
        return {vin: self.route[car["stop"]] for vin, car in self.cars.items()}

    def after_step(self, cab, verb, prompt):
        if verb == "CLOSE":
            self.legs_begun.append(dict(self.aboard))
        if verb == "UNLOADED" and self.accepted and self.cars[self.scanned]["stop"] > self.stop:
            self.unloads_promised -= 1
        if prompt.startswith("OK DONE"):
            assert self.unloads_promised == 0
        elif verb in ["SCAN", "INSPECTED"] and self.rng.random() < 0.1:
            prompt = self.unscan(cab, prompt)
        elif self.rng.random() < (0.3 if verb == "CLOSE" else 0.03 if self.stop else 0.1):
            moving = self.scanned if verb in ["SCAN", "INSPECTED"] else None
            prompt = self.change(cab, prompt, moving)
        if verb == "CLOSE":
            is_due = self.stop in {0, len(self.route) - 1} - self.reopened
            if is_due or self.rng.random() < 0.3:
                prompt = self.change(cab, self.reopen(cab), None)
        return prompt

    def unscan(self, cab, prompt):
        """Returns the prompt to follow next."""
        self.unscanned.add(prompt.split()[1])
        expected = f"SCAN {self.name} {self.scanned}"
        for label, vin in self.aboard.items():
            if vin == self.scanned:
                self.straps[label], expected = 0, f"STRAP {self.name} {label} front-left"
        prompt = cab.ask(f"UNSCAN {self.name} {self.scanned}")
        assert prompt.startswith(f"OK {expected} -- "), prompt
        assert cab.ask(f"MOVES {self.name}") == prompt and cab.listing == self.listed
        return self.change(cab, prompt, None) if self.rng.random() < 0.3 else prompt

    def reopen(self, cab):
        """Returns the prompt to close the stop again."""
        stop = self.route[self.stop]
        other = self.rng.choice([name for name in self.route if name != stop])
        assert cab.send(f"REOPEN {self.name} {other}").startswith("ERR conflict")
        cab.ask(f"SHOW PLAN {self.name}")
        plan = cab.listing
        prompt = cab.ask(f"REOPEN {self.name} {stop}")
        assert prompt.startswith(f"OK CLOSE {self.name} {stop} -- ") and not cab.listing, prompt
        self.check_departure(prompt)
        assert cab.ask(f"SHOW PLAN {self.name}") and cab.listing == plan
        self.legs_begun.pop()
        self.reopened.add(self.stop)
        return prompt

    def change(self, cab, prompt, moving):
        """Returns the prompt to follow next."""
        is_altered = self.send_change(Client("dee"), prompt, moving)
        before = prompt, self.listed
        prompt, self.listed = cab.ask(f"MOVES {self.name}"), cab.listing
        assert is_altered or (prompt, self.listed) == before
        assert not (is_altered and re.match("OK (INSPECTED|PARKED|UNLOADED)", prompt)), prompt
        self.check_record(cab)
        return prompt

    def make_up_change(self):
        """Returns its words, whether it's allowed, and the route and dealers that it asks for."""
        rng, dealers, ahead = self.rng, self.dealers(), self.route[len(self.legs_begun) :]
        likely = [vin for vin, car in self.cars.items() if car["stop"] >= self.stop]
        vins = rng.sample(likely or list(self.cars), rng.randint(1, 2) if len(likely) > 1 else 1)
        command = rng.choice(["LEAVE", "REDIRECT", "REROUTE"])
        if command == "LEAVE":
            rest = {vin: dealer for vin, dealer in dealers.items() if vin not in vins}
            is_allowed = "yard" in ahead and rest and not set(vins) & set(self.aboard.values())
            return [command, *vins], is_allowed, self.route, rest
        if command == "REDIRECT":
            to = rng.choice(self.route[max(self.stop, 1) :])
            is_allowed = to in ahead and all(dealers[vin] in ahead for vin in vins)
            return [command, to, *vins], is_allowed, self.route, dealers | dict.fromkeys(vins, to)
        reached = self.route[: self.stop + 1]
        stops = [dealer for dealer in self.route[len(reached) :] if dealer in dealers.values()]
        if len(reached[1:] + stops) < 16:
            stops.append(f"depot-{rng.randrange(10**9)}")
        if stops:
            stops.insert(rng.randrange(len(stops)), stops.pop(0))
        return [command, *stops], bool(stops), reached + stops, dealers

    def send_change(self, office, prompt, moving):
        """Returns whether it altered the trip."""
        (command, *words), is_allowed, route, dealers = self.make_up_change()
        reply = office.send(f"{command} {self.name} {' '.join(words)}")
        is_altered = (route, dealers) != (self.route, self.dealers())
        is_told_to_move = re.match("OK (PARKED|UNLOADED)", prompt)
        if not is_allowed or moving not in [None, *words] or (is_told_to_move and is_altered):
            assert reply.startswith("ERR busy" if is_allowed else "ERR conflict"), reply
            return False
        assert reply == "OK", reply
        plan = office.listing
        assert office.ask(f"SHOW PLAN {self.name}") and office.listing == plan
        count, *legs = "\n".join(plan).split("leg to")
        for leg, driven in zip(legs, self.legs_begun):
            assert dict(re.findall(r"^([UL]\d) (\w+)", leg, re.MULTILINE)) == driven

        self.accepted.add(command)
        self.unloads_promised = int(count.split()[1])
        self.route = route
        self.cars = {vin: self.cars[vin] | {"stop": route.index(dealers[vin])} for vin in dealers}
        if command == "LEAVE":
            assert all(self.left_at.pop(vin) == 0 for vin in words)
            self.left_in_yard += words
        return is_altered

    def check_record(self, client):
        lines = [f"route {' '.join(self.route[1:])}"]
        for vin, dealer in self.dealers().items():
            car, first = self.cars[vin], self.first_dealers[vin]
            was = "" if dealer == first else f" was={first}"
            lines.append(f"car {vin} {dealer} height={car['height']} weight={car['weight']}{was}")
        client.ask(f"SHOW LOAD {self.name}")
        assert client.listing[2:] == lines + [f"left {vin}" for vin in self.left_in_yard]


def main():
    trucks = [Truck(number, LIMITS, POSITIONS) for number in range(8)]
    trucks += [Truck(number, STRICT_LIMITS, STRICT_POSITIONS) for number in range(8, 12)]
    changed = [ChangedTruck(number, LIMITS, POSITIONS) for number in [12, 13]]
    changed += [ChangedTruck(number, STRICT_LIMITS, STRICT_POSITIONS) for number in [14, 15]]
    trucks += changed
    server = start_server()
    try:
        with ThreadPoolExecutor(len(trucks)) as pool:
            list(pool.map(Truck.dispatch, trucks))
            list(pool.map(lambda truck: truck.drive_until("ARRIVE"), trucks))
            server.kill()
            server.wait()
            server = start_server()
            list(pool.map(lambda truck: truck.drive_until("DONE"), trucks))
        assert all(truck.stop == len(truck.route) - 1 and not truck.aboard for truck in trucks)
        assert len({command for truck in changed for command in truck.accepted}) == 3
        assert len({command for truck in changed for command in truck.unscanned}) == 3
        server.terminate()
        assert server.wait(10) == 0
    finally:
        server.kill()


main()
