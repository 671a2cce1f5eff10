#!/usr/bin/env python3
"""Runs README.md's example as it's written, and compares the replies with those that it shows."""
import json
import os
import subprocess

from harness import ADMIN, PORTS, readme_blocks, server

MARK = "README.md shows the reply above"


def has_parts(reply, shown):
    """What's shown may leave out an object's fields, but not a list's items."""
    if isinstance(shown, dict):
        return all(name in reply and has_parts(reply[name], part) for name, part in shown.items())
    if isinstance(shown, list):
        return len(reply) == len(shown) and all(map(has_parts, reply, shown))
    return reply == shown


blocks = readme_blocks("An example")
commands = "".join(text if language == "sh" else f"echo '{MARK}'\n" for language, text in blocks)
with server(PORTS[0]):
    output = subprocess.check_output(["sh", "-ec", commands], env=dict(os.environ, ADMIN_TOKEN=ADMIN), text=True)

lines = output.splitlines()
replies = [json.loads(lines[at - 1]) for at, line in enumerate(lines) if line == MARK]
expected = [json.loads(text) for language, text in blocks if language == "json"]
assert len(replies) == len(expected) > 0
for reply, shown in zip(replies, expected):
    assert has_parts(reply, shown), (reply, shown)
assert not any("error" in json.loads(line) for line in lines if line != MARK), output
