#!/usr/bin/env python3
"""Runs the example in README.md, and compares what it prints with what the page shows."""

import os
import pathlib
import re
import shutil
import subprocess
import sys

from service import FIRST_PORT, running

if not shutil.which("curl"):
    pathlib.Path(os.environ["SKIP_FILE"]).write_text("curl isn't installed")
    sys.exit()

readme = (pathlib.Path(__file__).resolve().parents[1] / "README.md").read_text()
section = readme.split("\n## An example\n")[1].split("\n## ")[0]
lines = [line[4:] for line in section.splitlines() if line.startswith("    ")]
shown = [line[2:] for line in lines if line.startswith("# ")]
commands = "\n".join(lines).replace(":8080", f":{FIRST_PORT}")

with running(password=re.search(r"ADMIN_PASSWORD=(\S+)", readme)[1]):
    printed = subprocess.check_output(["bash", "-e", "-o", "pipefail", "-c", commands], text=True)

# The spreadsheet begins with a byte-order mark, which a terminal doesn't show.
assert shown and printed.replace("\ufeff", "").splitlines() == shown, printed
