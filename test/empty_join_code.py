#!/usr/bin/env python3
# An empty JOIN_CODE stops the service, and doesn't let anyone in. A scene can't test that, since
# `JOIN_CODE=` unsets the variable there.
import os, subprocess

settings = os.environ | {"JOIN_CODE": ""}
ended = subprocess.run([os.environ["PROGRAM"]], env=settings, capture_output=True, text=True, timeout=30)
assert ended.returncode == 2, ended
assert "JOIN_CODE: it needs at least 12 characters" in ended.stderr, ended
