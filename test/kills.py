#!/usr/bin/env python3
"""Kills the built program in the middle of edits and resyncs, with drives coming and going."""
import os
import random
import subprocess
import threading

MIRROR = [os.environ["PROGRAM"], "a", "b"]
PAGES = 4000
rng = random.Random(1)


def mirror(*arguments, input=None):
    return subprocess.run(MIRROR + list(arguments), input=input, capture_output=True, text=True, check=True)


def data_pages(name):
    with open(name, "rb") as file:
        return file.read()[3 * 4096:]


def edit_until_killed(possible, label):
    """Keeps, for each page, the last edit that was answered and any that were sent since."""
    server = subprocess.Popen(
        MIRROR + ["serve"], stdin=subprocess.PIPE, stdout=subprocess.PIPE, stderr=subprocess.DEVNULL, bufsize=0
    )
    killer = threading.Timer(rng.uniform(0.01, 0.3), server.kill)
    killer.start()
    answered = 0
    while True:
        page, text = rng.randrange(PAGES), f"{label}.{answered}"
        possible[page].add(text)
        try:
            server.stdin.write(f"put {page} {text}\n".encode())
        except BrokenPipeError:
            break
        answer = server.stdout.readline()
        if not answer:
            break
        assert answer == b"ok\n", answer
        possible[page] = {text}
        answered += 1
    killer.join()
    assert server.wait() == -9
    return answered


mirror("create", "--pages", str(PAGES))
possible = [{""} for _ in range(PAGES)]
answered = 0
for turn in range(8):
    away = rng.choice("ab")
    os.rename(away, "unplugged")
    answered += edit_until_killed(possible, f"{turn} alone")
    os.rename("unplugged", away)
    for attempt in range(3):
        answered += edit_until_killed(possible, f"{turn} both {attempt}")

    mirror("resync")
    mirror("status")
    assert data_pages("a") == data_pages("b")
    lines = mirror("serve", input="".join(f"get {page}\n" for page in range(PAGES))).stdout.splitlines()
    assert len(lines) == PAGES
    for page, line in enumerate(lines):
        assert line.startswith("ok ") and line[3:] in possible[page], (page, line, possible[page])

assert answered > 0
