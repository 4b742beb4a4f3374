#!/usr/bin/env python3
"""Runs README.md's example in a shell, and compares each reply with the one that it shows."""
import json
import os
import re
import subprocess
from pathlib import Path

from harness import TOKEN, with_server

END_OF_STEP = "end of step"


def example_steps():
    """Returns each step's commands, with the reply that's shown below them or an empty text."""
    readme = (Path(__file__).resolve().parent.parent / "README.md").read_text(encoding="utf-8")
    section = readme.split("\n## Deciding where to keep an item\n")[1].split("\n## ")[0]
    return re.findall(r"```sh\n(.*?)```\n(?:```json\n(.*?)```)?", section, re.DOTALL)


def check():
    steps = example_steps()
    assert steps
    script = "".join(f"{commands}echo {END_OF_STEP}\n" for commands, _ in steps)
    script = script.replace("127.0.0.1:8080", os.environ["URL"])
    printed = subprocess.check_output(["sh", "-ec", script], env=os.environ | {"ADMIN_TOKEN": TOKEN}, text=True)
    printed = re.sub(r'"approved_at":"[^"]*"', '"approved_at":"…"', printed)

    for (commands, shown), output in zip(steps, printed.split(END_OF_STEP)[:-1], strict=True):
        replies = [json.loads(line) for line in output.strip().splitlines()]
        assert replies and not any("error" in reply for reply in replies), (commands, output)
        assert not shown or replies == [json.loads(shown)], (commands, output)


with_server(check)
