#!/usr/bin/env python3
"""Restarts the built server on one database, with an ADMIN_TOKEN that's too short and then with a new one."""
import os
import subprocess

from served import TOKEN, add, call, ok, running

with running(copies=1):
    ann = add("/people", name="Ann", role="member")
    anns_token = ok("POST", f"/people/{ann}/token")["token"]

refused = subprocess.run([os.environ["PROGRAM"]], env={**os.environ, "ADMIN_TOKEN": "fifteen-bytes-1"},
                         capture_output=True, text=True, timeout=60)
assert refused.returncode == 2 and "ADMIN_TOKEN" in refused.stderr, refused

new_token = "sixteen-bytes-12"
with running(copies=1, admin_token=new_token):
    statuses = [call("GET", "/me", token=token)[0] for token in [new_token, TOKEN, anns_token]]
    assert statuses == [200, 401, 200], statuses
