#!/usr/bin/env python3
# Pastes batches into a real terminal, which drops what's past 4,095 bytes of a line.
import os
import pty
import subprocess

from helpers import COMMAND, run


def paste(line):
    keyboard, terminal = pty.openpty()
    process = subprocess.Popen(
        [*COMMAND, "apply"], stdin=terminal, stdout=subprocess.PIPE, stderr=subprocess.PIPE, text=True
    )
    os.close(terminal)
    with open(keyboard, "wb") as keys:
        keys.write(f"begin\r{line}\rend\r\x04".encode())
        keys.flush()
        output, errors = process.communicate(timeout=30)

    return process.returncode, output, errors


run("init")
code, output, errors = paste("add passim: " + " ".join(map(str, range(100, 1300))))
assert (code, output) == (2, ""), (code, output)
assert "line 2" in errors and "file" in errors, errors

assert paste("add passim:".ljust(4090) + "1299") == (0, "generation 1\n", "")
assert run("lookup", "passim") == "1299\n"
