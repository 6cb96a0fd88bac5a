#!/usr/bin/env python3
"""Runs README.md's examples in order. None may be refused, and each reply that it shows has to come
from the commands before it.

It needs PROGRAM, PORT and DATABASE_URL, and curl.
"""
import json, os, pathlib, re, subprocess

from server import ADMIN, running_server

readme = (pathlib.Path(__file__).resolve().parent.parent / "README.md").read_text()
blocks = re.findall(r"^```(sh|json)\n(.*?)^```", readme.split("## From answer sheets")[1], re.M | re.S)
script = "echo ---\n".join(text for kind, text in blocks if kind == "sh")

with running_server():
    output = subprocess.check_output(["sh", "-ec", script], env={**os.environ, "ADMIN_TOKEN": ADMIN}, text=True)

outputs = iter(output.split("---\n"))
for kind, text in blocks:
    if kind == "sh":
        replies = [json.loads(line) for line in next(outputs).splitlines()]
        assert not any("error" in reply for reply in replies), (text, replies)
    else:
        assert json.loads(text) in replies, (text, replies)

passes = [item["candidate"] for item in replies[-1]["items"] if item["grade"] == "pass"]
assert passes == ["ANN", "BO", "CY", "ED", "FAY"], passes
