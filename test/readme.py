#!/usr/bin/env python3
"""Sends the example in README.md to the built server, and expects the replies that it shows."""
import pathlib

from harness import connect, running_server

readme = (pathlib.Path(__file__).resolve().parent.parent / "README.md").read_text()
example = readme.split("## An example")[1].split("\n## ")[0]
lines = [line[4:] for line in example.splitlines() if line.startswith("    ")]
assert lines[-1].startswith("OK DONE"), lines[-1]

with running_server():
    for line in lines:
        if line.startswith("> AUTH "):
            stream = connect().makefile("rw")
        if line.startswith("> "):
            print(line[2:], file=stream, flush=True)
        else:
            reply = stream.readline()
            assert reply == f"{line}\n", f"expected {line}, and got {reply}"
