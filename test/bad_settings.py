#!/usr/bin/env python3
"""Starts the built server with a rate that's out of range, which has to stop it before it opens
its data."""
import os
import subprocess

from cafe import environment

for name in ["SERVICE_PERCENT", "WAITER_DISCOUNT_PERCENT"]:
    settings = environment(**{name: "101"})
    ended = subprocess.run([os.environ["PROGRAM"]], env=settings, capture_output=True, text=True, timeout=60)
    assert ended.returncode == 2, ended
    assert name in ended.stderr, ended
    assert not os.path.exists(settings.get("DATA", "data")), f"it made a data folder despite {name}"
