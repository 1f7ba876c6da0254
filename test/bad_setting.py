#!/usr/bin/env python3
"""Checks that the built server refuses a night that doesn't divide a day, before it saves anything."""
import os
import subprocess

settings = {**os.environ, "NIGHT_SECONDS": "7", "DATA": "data"}
ended = subprocess.run([os.environ["PROGRAM"]], env=settings, capture_output=True, text=True, timeout=30)
assert ended.returncode == 2 and "NIGHT_SECONDS: it has to divide 86400" in ended.stderr, ended
assert not os.path.exists("data"), "it made a data folder"
