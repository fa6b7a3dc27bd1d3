#!/usr/bin/env python3
"""Removes runs with the built program, beside real pipes, locks and kills."""
import os
import time
from concurrent.futures import ThreadPoolExecutor

from stores import Store

store = Store("store")

# A slice that nobody is reading holds up a removal, which is killed and run again.
for removal in [["remove", "a"], ["prune", "--keep", "1"]]:
    store.publish("a")
    whole = store.run("slice")
    with store.start("slice") as reader:
        first_line = reader.stdout.readline()
        store.publish("b")
        killed = store.start(*removal)
        while store.run("list").startswith(b"a "):
            assert killed.poll() is None
            time.sleep(0.01)
        assert b"removed" in store.attempt("slice", "--run", "a").stderr
        store.publish("b")
        assert killed.poll() is None
        killed.kill()
        assert killed.communicate()[0] == b""

        again = store.start(*removal)
        time.sleep(0.2)
        assert again.poll() is None
        assert first_line + reader.stdout.read() == whole
    assert reader.returncode == 0
    assert again.communicate()[0] == b"removed a\n" and os.listdir("store/runs") == ["b"]
    store.run("remove", "b")


# Slices race with commands that remove their run and bring it back.
def read_often():
    for _ in range(40):
        ended = store.attempt("slice", "--run", "a")
        answer = (ended.returncode, ended.stdout, ended.stderr)
        assert answer in [(0, whole, b""), (1, b"", b"gridstore: run a was removed\n")], ended.stderr


def churn():
    for _ in range(15):
        store.ingest("a")
        store.attempt("publish", "a")  # The other thread may have removed it.
        store.run("remove", "a")


with ThreadPoolExecutor(4) as pool:
    for job in [pool.submit(job) for job in [read_often, churn] * 2]:
        job.result()
assert os.listdir("store/runs") == []
