#!/usr/bin/env python3
# Plays README.md's first move on the built server, and expects the replies that it shows.
import os
import re
import shutil
import subprocess
from pathlib import Path

project = Path(__file__).parent.parent
readme = (project / "README.md").read_text(encoding="utf-8")
section = readme.split("\n## Play a first move\n")[1].split("\n## ")[0]


def blocks(language):
    return "".join(re.findall(f"```{language}\n(.*?)```", section, re.DOTALL))


def without_ids(text):
    return re.sub(r'"id":"[0-9a-f]{32}"', '"id":""', text)


os.environ.pop("DATA", None)
shutil.copytree(project / "designs", "designs")
commands = blocks("sh").replace("http://127.0.0.1:8080", os.environ["URL"].rstrip("/"))
with subprocess.Popen(os.environ["PROGRAM"], stdout=subprocess.PIPE) as server:
    try:
        assert server.stdout.readline(), "the server didn't start"
        for script in [commands, commands.replace("$url/join", "$url/login")]:
            printed = subprocess.check_output(["sh", "-ec", script], encoding="utf-8", timeout=60)
            assert without_ids(printed) == without_ids(blocks("json")), printed
            assert "<title>1: green petal</title>" in Path("board.svg").read_text(encoding="utf-8")
    finally:
        server.terminate()
