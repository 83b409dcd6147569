#!/usr/bin/env python3
"""The server won't start if the seller's token is missing or could be guessed."""
import os
import subprocess

for token in [{}, {"SELLER_TOKEN": "x" * 15}]:
    settings = {name: value for name, value in os.environ.items() if name != "SELLER_TOKEN"} | token
    ended = subprocess.run([os.environ["PROGRAM"]], env=settings, capture_output=True, text=True, timeout=60)
    assert ended.returncode == 2 and "SELLER_TOKEN" in ended.stderr, ended
