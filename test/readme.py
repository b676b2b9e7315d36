#!/usr/bin/env python3
"""Runs the README's examples as they're shown, and checks that it shows what they print."""
import os
import re
import subprocess
import sys
import xml.etree.ElementTree

sys.dont_write_bytecode = True
from program import FOLDER, read

os.mkdir("tmp")
os.symlink(os.environ["PROGRAM"], "tmp/beewings")
os.symlink(f"{FOLDER}/../examples", "examples")

readme = read("../README.md")
commands = re.findall(r"^    (tmp/beewings .*)", readme, re.MULTILINE)
districts, zones = (subprocess.check_output(command.split(), text=True) for command in commands)
assert f"```text\n{districts}```" in readme, districts
assert zones[zones.index("Zone ") : zones.index("\nNo marking")] in readme, zones
for picture in ("tmp/wings.svg", "tmp/zones.svg"):
    xml.etree.ElementTree.parse(picture)
