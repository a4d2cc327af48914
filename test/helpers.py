# What the Python scripts share. This has no `#!` line, so it isn't run as a test.
import os
import subprocess

COMMAND = [os.environ["PROGRAM"], "book"]
HEADINGS = ["whales", "whales, baleen", "Ægir"]


def run(*arguments, lines=""):
    return subprocess.run(
        [*COMMAND, *arguments], input=lines, check=True, stdout=subprocess.PIPE, text=True
    ).stdout


def start(command, lines, **options):
    process = subprocess.Popen(
        [*COMMAND, command], stdin=subprocess.PIPE, stdout=subprocess.PIPE, **options
    )
    process.stdin.write(lines.encode())
    process.stdin.close()
    return process


# The locators that lookups give for HEADINGS.
def stored():
    return {(heading, int(page)) for heading in HEADINGS for page in run("lookup", heading).split()}
