#!/usr/bin/env python3
"""Runs health beside a busy serve, and kills serve in the middle of checks, on real files."""
import os
import random
import subprocess
import threading
import time

MIRROR = [os.environ["PROGRAM"], "a", "b"]
PAGES = 8000
rng = random.Random(1)


def mirror(*arguments, input=None):
    return subprocess.run(MIRROR + list(arguments), input=input, capture_output=True, text=True)


def serve(*options):
    return subprocess.Popen(MIRROR + ["serve", *options], stdin=subprocess.PIPE, stdout=subprocess.PIPE, stderr=subprocess.DEVNULL)


def damage(name, pages):
    with open(name, "r+b") as file:
        for page in pages:
            file.seek((3 + page) * 4096)
            file.write(b"damaged")


def data_pages(name):
    with open(name, "rb") as file:
        return file.read()[3 * 4096:]


assert mirror("create", "--pages", str(PAGES), "--region-pages", "1").returncode == 0
for name in "ab":
    damage(name, [3, 77, 78, 79])
assert mirror("scrub").returncode == 1

# Each edit marks a new region, so the headers are being saved nearly all the time.
server = serve()
edits = "".join(f"put {page} edited\n" for page in range(100, 1600)).encode()
editor = threading.Thread(target=server.communicate, args=[edits])
editor.start()
while True:
    report = mirror("health")
    assert (report.returncode, report.stderr) == (1, ""), report
    assert report.stdout.splitlines() == [
        "last check: 0 days ago",
        "a: 0 damaged pages mended",
        "b: 0 damaged pages mended",
        "pages in doubt: 3, 77-79",
    ], report
    if not editor.is_alive():
        break
assert server.returncode == 0

# A new drive has never been checked, and no kill makes it look as if it had.
os.remove("b")
mirror("replace")
damage("b", range(0, PAGES, 40))
for _ in range(10):
    server = serve()
    time.sleep(rng.uniform(0.005, 0.05))
    server.kill()
    server.communicate()
    if not mirror("health").stdout.startswith("last check: never"):
        assert data_pages("a") == data_pages("b")

rewrites = "".join(f"put {page} counted\n" for page in [3, 77, 78, 79])
assert mirror("serve", input="scrub\n" + rewrites).stdout == "ok\n" * 5
assert mirror("health").returncode == 0
assert data_pages("a") == data_pages("b")
