#!/usr/bin/env python3
"""Runs README.md's examples in order. Each has to print just the text that follows it."""
import os
import pathlib
import re
import subprocess

readme = (pathlib.Path(__file__).resolve().parent.parent / "README.md").read_text(encoding="utf-8")
examples = re.findall(r"^```sh\n(.*?)^```\n```text\n(.*?)^```$", readme, re.M | re.S)
assert examples and len(examples) == readme.count("```sh"), "an example doesn't show what it prints"

os.mkdir("out")
os.symlink(os.environ["PROGRAM"], "out/warranty")
os.environ["PATH"] = os.path.abspath("out") + os.pathsep + os.environ["PATH"]
for commands, shown in examples:
    printed = subprocess.check_output(["sh", "-euc", commands], text=True)
    assert printed == shown, f"{commands}\nprinted:\n{printed}"
