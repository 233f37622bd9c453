#!/usr/bin/env python3
"""Edits, plays, exports and prints the sheet of a script of 10,000 lines, in which every combination
of 12 facts can reach every one of 1,000 passages, and then the same with entries and game facts.
Prints how long each step takes."""
import csv
import fcntl
import json
import os
import pty
import select
import struct
import subprocess
import termios
import time

PASSAGES = 1000
FACTS = 12


def write_script(entries, game_facts):
    """Returns the line number of the first heading."""
    lines = [f"~ {'game' if fact < game_facts else 'fact'} f{fact}" for fact in range(FACTS)]
    for number in range(entries):
        lines.append(f"[if {'not ' * (number % 2)}f{number % FACTS}] ~ entry p{number * 20}")
    first_heading = len(lines) + 1
    for number in range(PASSAGES):
        fact = number % FACTS
        lines += [
            f"== p{number}",
            f"Ann: This is passage {number}.",
            f"[if f{fact} and not f{(fact + 1) % FACTS}] Bob: So it is.",
            f"~ {'clear' if number // FACTS % 2 else 'set'} f{fact}",
            f"* Next -> p{(number + 1) % PASSAGES}",
            f"* Skip -> p{(number + 2) % PASSAGES}",
            f"* Leap -> p{(number * 7 + 3) % PASSAGES}",
            "* Home -> p0",
            "* Leave -> END",
            "",
        ]
    with open("large.dlg", "w") as file:
        file.write("\n".join(lines))
    return first_heading


def exported_steps():
    with open("large.json") as file:
        return [step for passage in json.load(file)["passages"] for step in passage["steps"]]


def files():
    return {file.name: file.stat().st_mtime_ns for file in os.scandir()}


def check_sheet():
    """Every line can be heard, so the sheet has all that the export does."""
    started, before = time.monotonic(), files()
    sheet = subprocess.check_output([os.environ["PROGRAM"], "large.dlg", "--sheet"], text=True)
    print(f"sheet: {time.monotonic() - started:.2f} s")
    assert files() == before
    with open("large.json") as file:
        assert list(csv.reader(sheet.splitlines()))[1:] == [
            [step["id"], step.get("speaker", ""), passage["name"], step["text"]]
            for passage in json.load(file)["passages"]
            for step in passage["steps"]
            if "id" in step
        ]


def press(terminal, what, keys, expected):
    started, output = time.monotonic(), b""
    os.write(terminal, keys.encode())
    while expected.encode() not in output:
        assert select.select([terminal], [], [], 60)[0], f"{what}: no {expected!r} in {output!r}"
        output += os.read(terminal, 1 << 16)
    print(f"{what}: {time.monotonic() - started:.2f} s")


def check(entries, game_facts):
    print(f"With {entries} entries and {game_facts} game facts:")
    first_heading = write_script(entries, game_facts)
    subprocess.run([os.environ["PROGRAM"], "large.dlg", "--export"], check=True)
    ids = [step["id"] for step in exported_steps() if "id" in step]
    assert len(set(ids)) == len(ids) == 7 * PASSAGES
    check_sheet()

    terminal, far_end = pty.openpty()
    fcntl.ioctl(terminal, termios.TIOCSWINSZ, struct.pack("HHHH", 24, 80, 0, 0))
    editor = subprocess.Popen(
        [os.environ["PROGRAM"], "large.dlg"],
        stdin=far_end,
        stdout=far_end,
        env={**os.environ, "TERM": "xterm"},
    )
    os.close(far_end)
    try:
        press(terminal, "open", "", "12/12 facts")
        press(terminal, "caret moves", "\x1b[B" * first_heading + "\x1b[F", "L0001")
        press(terminal, "10 keys of rewording", " Reworded!", "Reworded!")
        press(terminal, "4 keys of renaming", "\x1b[A\x1b[F_hub", "p0_hub")
        press(terminal, "splitting the name", "\x1b[D\r", "mistake")
        press(terminal, "joining it, and Ctrl-R", "\x7f\x12s\r", "Renamed")
        press(terminal, "undoing that", "\x1a\x1b[F", "F1")
        press(terminal, "cutting nearly everything", "\x1b[1;5H\x1b[C\x1b[1;6F\x18", "mistake")
        press(terminal, "pasting it back", "\x16", "p999")
        press(terminal, "back to the heading", "\x1b[1;5H" + "\x1b[B" * (first_heading - 1) + "\x1b[F", "p0_hub")
        press(terminal, "a change to the flow", "\r[if f3] -> gone", "called gone")
        press(terminal, "taking it out", "\x18\x10", f"From line {first_heading + 1}")
        press(terminal, "save and export", "\x05", "exported")
        press(terminal, "editing again", "e", "F1")
        press(terminal, "pasting 5,000 lines", "\x1b[200~" + "\rCy: New." * 5000 + "\x1b[201~", "New.")
        with open("large.dlg", "a") as file:
            file.write("#next-id:L20000\n")
        press(terminal, "saving over another version", "\x13", "overwrite")
        press(terminal, "renumbering", "\x0f", "5,000 lines were renumbered.")
    finally:
        editor.kill()
        editor.wait()

    steps = exported_steps()
    assert [step["id"] for step in steps if "id" in step] == ids
    assert steps[0]["text"] == "This is passage 0. Reworded!"
    assert [step["to"] for step in steps if step.get("text") == "Home"] == ["p0_hub"] * PASSAGES
    with open("large.json") as file:
        targets = [entry["to"] for entry in json.load(file).get("entries", [])]
    assert targets == [f"p{number * 20}" if number else "p0_hub" for number in range(entries)]


check(entries=0, game_facts=0)
check(entries=50, game_facts=4)
