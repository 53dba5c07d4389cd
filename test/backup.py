#!/usr/bin/env python3
# Takes a backup of the built server's data and restores it, by the commands in README.md.
import contextlib
import json
import os
import re
import shutil
import subprocess
import urllib.request
from pathlib import Path

os.environ.pop("DATA", None)  # So the data that's deleted is only ever this folder's.
readme = (Path(__file__).parent.parent / "README.md").read_text(encoding="utf-8")
section = readme.split("\n## Backups\n")[1].split("\n## ")[0]
back_up, restore = re.findall(r"```sh\n(.*?)```", section, re.DOTALL)


@contextlib.contextmanager
def server():
    with subprocess.Popen(os.environ["PROGRAM"], stdout=subprocess.PIPE) as child:
        try:
            assert child.stdout.readline(), "the server didn't start"
            yield
        finally:
            child.terminate()


def call(token, path, body=None):
    headers = {"Content-Type": "application/json"}
    if token:
        headers["Authorization"] = f"Bearer {token}"
    data = None if body is None else json.dumps(body).encode()
    request = urllib.request.Request(os.environ["URL"].rstrip("/") + path, data, headers)
    with urllib.request.urlopen(request, timeout=60) as reply:
        return json.load(reply)


def sign_in(route):
    logins = [{"name": name, "password": "a long password"} for name in ["ann", "bo"]]
    return [call(None, route, login)["token"] for login in logins]


def square(side):
    return {"sides": [{"length": str(side), "angle": 90}], "repeat": 4}


def start_game(players):
    design = call(players[0], "/designs", {
        "name": "Squares",
        "colors": [{"name": "blue", "rgb": "#23509e"}],
        "pieces": [{"name": "square", "shape": square(1), "colors": ["blue"], "is_star": True}],
        "frame": square(12),
        "tray": [{"piece": "square", "color": "blue"}] * 6,
    })
    opened = call(players[0], "/games", {"design": design["id"], "seats": 2})
    game = f"/games/{opened['id']}"
    for player in players:
        call(player, f"{game}/join", {"invitation": opened["invitation"]})
    return game


def lay(players, game, x):
    move = {"piece": "square", "color": "blue", "at": {"x": str(x), "y": "0"}}
    return call(players[x % 2], f"{game}/moves", move)


with server():
    players = sign_in("/join")
    game = start_game(players)
    for x in range(10):
        lay(players, game, x)
    saved = call(players[0], game)

subprocess.run(["sh", "-ec", back_up], check=True)
shutil.rmtree("data")

# The second restore finds data in its way, which has an eleventh tile.
for _ in range(2):
    subprocess.run(["sh", "-ec", restore], check=True)
    with server():
        players = sign_in("/login")
        assert call(players[0], game) == saved
        assert lay(players, game, 10)["tile"] == 10
