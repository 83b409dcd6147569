#!/usr/bin/env python3
"""The commands in README.md's "A day's work" print just what it shows."""
import os
import pathlib
import re
import shutil
import subprocess
import sys

from lib.service import TOKEN, running

if not (shutil.which("curl") and shutil.which("jq")):
    pathlib.Path(os.environ["SKIP_FILE"]).write_text("README.md's example needs curl and jq")
    sys.exit()

readme = (pathlib.Path(__file__).parent.parent / "README.md").read_text()
example = readme.split("\n## A day's work\n")[1].split("\n## ")[0]


def blocks(language):
    return "".join(re.findall(f"```{language}\n(.*?)```", example, re.DOTALL))


with running() as server:
    commands = blocks("sh").replace("127.0.0.1:8080", server.url)
    settings = dict(os.environ, SELLER_TOKEN=TOKEN)
    printed = subprocess.check_output(["sh", "-ec", commands], env=settings, text=True, timeout=60)
    assert printed and printed == blocks("text"), printed
