#!/usr/bin/env python3
"""Runs README.md's commands as one script, and checks that they print the JSON that it shows."""
import json
import os
import re
import shutil
import subprocess
import sys
from pathlib import Path

README = (Path(__file__).resolve().parent.parent / "README.md").read_text(encoding="utf-8")


def blocks(language):
    return re.findall(rf"^```{language}\n(.*?)^```", README, re.M | re.S)


for tool in "bash", "curl", "jq", "openssl":
    if not shutil.which(tool):
        Path(os.environ["SKIP_FILE"]).write_text(f"it needs {tool}")
        sys.exit()

# The program has been built already, and has been given a database.
script = "".join(blocks("sh")).replace("stet build\n", "")
script = script.replace("kit/bin/with-database tmp/main", '"$PROGRAM"')
printed = subprocess.check_output(["bash", "-c", script + "wait"], text=True)
replies = re.split(r"(?<=\}\n)(?=\{)", printed)
assert list(map(json.loads, replies)) == list(map(json.loads, blocks("json"))), printed
