#!/usr/bin/env python3
"""Checks that a store's path that ends in /. takes the same real lock as the plain one."""
import fcntl
import os
import time

from stores import Store

Store("store").publish("b")
lock = os.open("store", os.O_RDONLY)
fcntl.flock(lock, fcntl.LOCK_EX)
with Store(os.path.abspath("store") + "/.").start("remove", "b") as waiting:
    time.sleep(0.2)
    assert waiting.poll() is None
    os.close(lock)
    assert waiting.stdout.read() == b"removed b\n"
