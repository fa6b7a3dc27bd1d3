#!/usr/bin/env python3
"""Removes runs with the built program, beside real pipes, locks, links and kills."""
import fcntl
import json
import os
import subprocess
import time
from concurrent.futures import ThreadPoolExecutor

COMMAND = [os.environ["PROGRAM"], "store"]

# A folder above the store has the name of one inside it, which an absolute link mustn't mix up.
os.mkdir("runs")
os.chdir("runs")


def attempt(*arguments):
    return subprocess.run([*COMMAND, *arguments], capture_output=True, timeout=60)


def run(*arguments):
    ended = attempt(*arguments)
    assert ended.returncode == 0, ended
    return ended.stdout


def start(*arguments):
    return subprocess.Popen([*COMMAND, *arguments], stdout=subprocess.PIPE)


def ingest(name):
    """The run's CSV is much larger than a pipe holds."""
    header = {
        "run": name,
        "issued": "2027-01-06T00:00:00Z",
        "variables": ["t"],
        "hours": list(range(8)),
        "levels": [850],
        "latitudes": list(range(30)),
        "longitudes": list(range(360)),
    }
    if not os.path.exists(f"{name}.grid"):
        with open(f"{name}.grid", "wb") as file:
            file.write(json.dumps(header).encode() + b"\n" + b"AAAA" * 8 * 30 * 360)
    run("ingest", f"{name}.grid")


def publish(name):
    ingest(name)
    run("publish", name)


# A slice that nobody is reading holds up a removal, which is killed and run again.
for removal in [["remove", "a"], ["prune", "--keep", "1"]]:
    publish("a")
    whole = run("slice")
    with start("slice") as reader:
        first_line = reader.stdout.readline()
        publish("b")
        killed = start(*removal)
        while run("list").startswith(b"a "):
            assert killed.poll() is None
            time.sleep(0.01)
        assert b"removed" in attempt("slice", "--run", "a").stderr
        publish("b")
        assert killed.poll() is None
        killed.kill()
        assert killed.communicate()[0] == b""

        again = start(*removal)
        time.sleep(0.2)
        assert again.poll() is None
        assert first_line + reader.stdout.read() == whole
    assert reader.returncode == 0
    assert again.communicate()[0] == b"removed a\n" and os.listdir("store/runs") == ["b"]
    run("remove", "b")


# Slices race with commands that remove their run and bring it back.
def read_often():
    for _ in range(40):
        ended = attempt("slice", "--run", "a")
        answer = (ended.returncode, ended.stdout, ended.stderr)
        assert answer in [(0, whole, b""), (1, b"", b"gridstore: run a was removed\n")], ended.stderr


def churn():
    for _ in range(15):
        ingest("a")
        attempt("publish", "a")  # The other thread may have removed it.
        run("remove", "a")


with ThreadPoolExecutor(4) as pool:
    for job in [pool.submit(job) for job in [read_often, churn] * 2]:
        job.result()
assert os.listdir("store/runs") == []

# Of a link, only the link goes.
publish("b")
kept = run("slice")
os.makedirs("outside/chunks")
for link, target in [
    ("a", "b"),
    ("a", "a"),
    ("a", "nowhere"),
    ("a", os.path.abspath("outside")),
    ("a/chunks", "../b/chunks"),
    ("a/chunks", os.path.abspath("outside")),
]:
    os.makedirs(os.path.dirname(f"store/runs/{link}"), exist_ok=True)
    os.symlink(target, f"store/runs/{link}")
    assert run("list", "--all").endswith(b"\na unpublished\n")
    assert run("remove", "a") == b"removed a\n"
    assert os.listdir("store/runs") == ["b"] and os.listdir("outside") == ["chunks"]
    assert run("slice") == kept

# A published run's link keeps each name that it needs, however it's written.
os.rename("store/runs/b", "store/runs/moved")
os.symlink("store", "alias")
ingest("a")
os.symlink("../moved", "store/runs/a/hop")
for target in ["a/hop", "a/../moved", os.path.abspath("store/runs/a/hop"), os.path.abspath("alias/runs/a/hop")]:
    os.symlink(target, "store/runs/b")
    for COMMAND[1] in ["store", "alias"]:
        for command in [["remove", "a"], ["remove", "moved"], ["ingest", "a.grid"]]:
            ended = attempt(*command)
            assert ended.returncode == 1 and b"run b is read through" in ended.stderr, ended
    assert run("slice") == kept
    os.remove("store/runs/b")

# A link to the same name in another store blocks nothing.
os.makedirs("outside/store/runs/a")
os.symlink(os.path.abspath("outside/store/runs/a"), "store/runs/b")
ingest("a")
assert run("remove", "a") == b"removed a\n" and os.listdir("outside/store/runs") == ["a"]

# A path that ends in /. takes the same lock as the plain one.
lock = os.open("store", os.O_RDONLY)
fcntl.flock(lock, fcntl.LOCK_EX)
COMMAND[1] = os.path.abspath("store") + "/."
with start("remove", "b") as waiting:
    time.sleep(0.2)
    assert waiting.poll() is None
    os.close(lock)
    assert waiting.stdout.read() == b"removed b\n"
