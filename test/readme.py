#!/usr/bin/env python3
# Runs README.md's example with the built program, $PROGRAM, and looks for the output that it shows.
import os
import pathlib
import re
import subprocess

project = pathlib.Path(__file__).resolve().parent.parent
readme = (project / "README.md").read_text(encoding="utf-8")


def blocks(language):
    return re.findall(f"```{language}\n(.*?)```", readme, re.DOTALL)


script = "".join(blocks("sh")).replace("8200", os.environ["PORT"]).replace("tmp/main", '"$PROGRAM"')
done = subprocess.run(["sh", "-c", script], cwd=project, capture_output=True, text=True)
assert "timebill" not in done.stderr, done.stderr

rest = done.stdout
for shown in blocks("text"):
    _, found, rest = rest.partition(shown)
    assert found, f"README.md shows this:\n{shown}\nbut its example printed this:\n{done.stdout}"
