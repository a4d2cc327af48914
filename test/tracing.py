# Kills a command before each of its system calls in turn, on a real disk, and checks that the kills
# met every stage of the writing. This has no `#!` line, so it isn't run as a test.
import ctypes
import itertools
import os
import re
import shutil
import signal
import subprocess
import sys
from pathlib import Path

from helpers import run, start, stored

PTRACE_TRACEME, PTRACE_SYSCALL = 0, 24


def ptrace(request, pid=0):
    if ctypes.CDLL(None, use_errno=True).ptrace(request, pid, None, None) != 0:
        raise OSError(ctypes.get_errno(), "ptrace")


# Lets the program make that many system calls. Returns what it printed, and whether it finished.
def run_and_kill_after(command, lines, calls):
    process = start(command, lines, preexec_fn=lambda: ptrace(PTRACE_TRACEME))
    _, status = os.waitpid(process.pid, 0)
    for _ in range(2 * calls):  # It stops on the way into each call, and on the way out.
        assert os.WSTOPSIG(status) == signal.SIGTRAP, status
        ptrace(PTRACE_SYSCALL, process.pid)
        _, status = os.waitpid(process.pid, 0)
        if not os.WIFSTOPPED(status):
            process.returncode = os.waitstatus_to_exitcode(status)
            assert process.returncode == 0, process.returncode
            return process.stdout.read().decode(), True

    os.kill(process.pid, signal.SIGKILL)
    assert process.wait() == -9, process.returncode
    return process.stdout.read().decode(), False


# Says how far a run got, from the files that it left.
def stage_of_book():
    named = [int(number) for number in re.findall(r"segment-(\d+):", run("verify"))]
    names = os.listdir("book")
    on_disk = [int(name[8:]) for name in names if re.fullmatch(r"segment-\d+", name)]
    stage = f"{len(named)} in force"
    if max(on_disk) > max(named):
        stage += ", a new one not named yet"
    elif len(on_disk) > len(named):
        stage += ", old ones not swept yet"
    for kind in ("segment", "manifest"):
        if any(name.startswith(f".{kind}") for name in names):
            stage += f", writing a {kind}"
    return stage


def whales_on(*pages):
    return {("whales", page) for page in pages}


# Makes a large segment and seven small ones, of which the first deletes a page of the large one.
# One more batch makes a merge of just the small ones due. Returns the live locators.
def fill_until_merge_is_near():
    run("init")
    run("apply", lines="add whales: 12 41\n" + "".join(f"add other {n}: 300\n" for n in range(200)))
    run("delete", "40-58")
    for page in range(50, 56):
        run("add", "whales", str(page))
    return whales_on(12, *range(50, 56))


# A finished run leaves the locators `after`. The kills have to meet just these stages, in order.
# It makes its own index, and removes that afterward.
def kill_at_each_call(command, lines, after, expected_stages):
    before = fill_until_merge_is_near()
    shutil.copytree("book", "original")

    stages, previous = [], None
    for calls in itertools.count():
        shutil.rmtree("book")
        shutil.copytree("original", "book")
        output, has_finished = run_and_kill_after(command, lines, calls)
        left = (output, {path.name: path.read_bytes() for path in Path("book").iterdir()})
        if left == previous and not has_finished:
            continue  # The last call changed nothing, so this state has been checked.

        previous = left
        stages.append(stage_of_book() + (", confirmed" if output else ""))

        found = stored()
        assert found in (before, after), (calls, found)
        if output:
            assert (output, found) == ("generation 9\n", after), (calls, output, found)

        # The next runs carry on from there, and clear away the leftovers.
        assert run("add", "whales", "999") == f"generation {9 if found == before else 10}\n", calls
        run("merge")
        assert stored() == found | whales_on(999), calls
        assert len(os.listdir("book")) == 2, (calls, os.listdir("book"))
        if has_finished:
            break

    shutil.rmtree("book")
    shutil.rmtree("original")
    met = [stage for stage, _ in itertools.groupby(stages)]
    assert met == expected_stages, "the kills met these stages:\n" + "\n".join(met)
    print(f"{command} was killed at {calls} system calls, in {len(met)} stages")


def skip_unless_tracing_works():
    try:
        subprocess.run(["/nonexistent"], preexec_fn=lambda: ptrace(PTRACE_TRACEME))
    except FileNotFoundError:
        return
    except subprocess.SubprocessError:
        with open(os.environ["SKIP_FILE"], "w") as reason:
            reason.write("this needs ptrace")
        sys.exit(0)


# The stages of a batch, and of the merge that it makes due.
BATCH_STAGES = [
    "8 in force",
    "8 in force, writing a segment",
    "8 in force, a new one not named yet",
    "8 in force, a new one not named yet, writing a manifest",
    "9 in force",
    "9 in force, confirmed",
    "9 in force, writing a manifest, confirmed",
    "9 in force, confirmed",
    "9 in force, writing a segment, confirmed",
    "9 in force, a new one not named yet, confirmed",
    "9 in force, a new one not named yet, writing a manifest, confirmed",
    "2 in force, old ones not swept yet, confirmed",
    "2 in force, confirmed",
]
