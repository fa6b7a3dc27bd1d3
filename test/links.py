#!/usr/bin/env python3
"""Ingests and removes runs with the built program, in a store that has real links in it."""
import os

from stores import Store

# A folder above the store has the name of one inside it, which an absolute link mustn't mix up.
os.mkdir("runs")
os.chdir("runs")
store = Store("store")

# Of a link, only the link goes.
store.publish("b")
kept = store.run("slice")
os.makedirs("outside/chunks")
for link, target in [
    ("a", "b"),
    ("a", "a"),
    ("a", "nowhere"),
    ("a", os.path.abspath("outside")),
    ("a/chunks", "../b/chunks"),
    ("a/chunks", os.path.abspath("outside")),
]:
    os.makedirs(os.path.dirname(f"store/runs/{link}"), exist_ok=True)
    os.symlink(target, f"store/runs/{link}")
    assert store.run("list", "--all").endswith(b"\na unpublished\n")
    assert store.run("remove", "a") == b"removed a\n"
    assert os.listdir("store/runs") == ["b"] and os.listdir("outside") == ["chunks"]
    assert store.run("slice") == kept

# A published run's link keeps each name that it needs, however it or the store's path is written.
os.rename("store/runs/b", "store/runs/moved")
os.symlink("store", "alias")
alias = Store("alias")
store.ingest("a")
os.symlink("../moved", "store/runs/a/hop")
for target in ["a/hop", "a/../moved", os.path.abspath("store/runs/a/hop"), os.path.abspath("alias/runs/a/hop")]:
    os.symlink(target, "store/runs/b")
    for spelling in [store, alias]:
        for command in [["remove", "a"], ["remove", "moved"], ["ingest", "a.grid"]]:
            ended = spelling.attempt(*command)
            assert ended.returncode == 1 and b"run b is read through" in ended.stderr, ended
    assert alias.run("slice") == kept
    os.remove("store/runs/b")

# A link to the same name in another store blocks nothing.
os.makedirs("outside/store/runs/a")
os.symlink(os.path.abspath("outside/store/runs/a"), "store/runs/b")
for spelling in [alias, store]:
    spelling.ingest("a")
    assert spelling.run("remove", "a") == b"removed a\n" and os.listdir("outside/store/runs") == ["a"]
assert store.run("remove", "b") == b"removed b\n" and os.listdir("outside/store/runs") == ["a"]
