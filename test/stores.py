"""Runs the built program on a store, for the scripts beside this one."""
import json
import os
import subprocess


class Store:
    def __init__(self, path):
        self.command = [os.environ["PROGRAM"], path]

    def attempt(self, *arguments):
        return subprocess.run([*self.command, *arguments], capture_output=True, timeout=60)

    def run(self, *arguments):
        ended = self.attempt(*arguments)
        assert ended.returncode == 0, ended
        return ended.stdout

    def start(self, *arguments):
        return subprocess.Popen([*self.command, *arguments], stdout=subprocess.PIPE)

    def ingest(self, name):
        """The run's CSV is much larger than a pipe holds."""
        header = {
            "run": name,
            "issued": "2027-01-06T00:00:00Z",
            "variables": ["t"],
            "hours": list(range(8)),
            "levels": [850],
            "latitudes": list(range(30)),
            "longitudes": list(range(360)),
        }
        if not os.path.exists(f"{name}.grid"):
            with open(f"{name}.grid", "wb") as file:
                file.write(json.dumps(header).encode() + b"\n" + b"AAAA" * 8 * 30 * 360)
        self.run("ingest", f"{name}.grid")

    def publish(self, name):
        self.ingest(name)
        self.run("publish", name)
