#!/usr/bin/env python3
"""Types README.md's example into bash, and expects each block of commands to print the next block."""
import os, pathlib, re, signal, subprocess
from contextlib import suppress

readme = (pathlib.Path(__file__).resolve().parent.parent / "README.md").read_text()
example = readme.split("\n## An example\n")[1].split("\n## ")[0]

# The server is built already, and has to use this script's own port.
example = example.replace("stet build\n", 'mkdir tmp && ln -s "$PROGRAM" tmp/main\n')
example = example.replace("7000", os.environ["PORT"])
blocks = re.findall(r"^```\w*\n(.*?)^```$", example, re.DOTALL | re.MULTILINE)
assert blocks

signal.signal(signal.SIGALRM, signal.default_int_handler)
signal.alarm(60)
shell = subprocess.Popen(["bash", "-e"], stdin=subprocess.PIPE, stdout=subprocess.PIPE, text=True, process_group=0)
try:
    for commands, expected in zip(blocks[::2], blocks[1::2], strict=True):
        print(commands, file=shell.stdin, flush=True)
        printed = "".join(shell.stdout.readline() for _ in expected.splitlines())
        assert printed == expected, printed

    # The output ends only once the server has stopped.
    shell.stdin.close()
    assert shell.stdout.read() == "" and shell.wait() == 0
finally:
    with suppress(ProcessLookupError):
        os.killpg(shell.pid, signal.SIGKILL)
