#!/usr/bin/env python3
# Kills the built program on a real disk, and compares the index with a model.
#
# Kills at random moments pile their leftovers on each other, but nothing says where they land. So
# it also kills a batch and a merge before each of their system calls in turn, and then checks that
# the kills met every stage of the writing.
import ctypes
import itertools
import os
import random
import re
import shutil
import signal
import subprocess
import sys
import time
from pathlib import Path

COMMAND = [os.environ["PROGRAM"], "book"]
HEADINGS = ["whales", "whales, baleen", "Ægir"]
PTRACE_TRACEME, PTRACE_SYSCALL = 0, 24


def run(*arguments, lines=""):
    return subprocess.run(
        [*COMMAND, *arguments], input=lines, check=True, stdout=subprocess.PIPE, text=True
    ).stdout


def start(command, lines, **options):
    process = subprocess.Popen(
        [*COMMAND, command], stdin=subprocess.PIPE, stdout=subprocess.PIPE, **options
    )
    process.stdin.write(lines.encode())
    process.stdin.close()
    return process


def run_and_kill(command, lines, delay):
    process = start(command, lines)
    time.sleep(delay)
    process.kill()
    assert process.wait() in (0, -9), process.returncode
    return process.stdout.read().decode()


def stored():
    return {(heading, int(page)) for heading in HEADINGS for page in run("lookup", heading).split()}


def kill_at_random():
    rng = random.Random(1)
    run("init")
    started = time.monotonic()
    run("add", "whales", "1")
    usual_time = time.monotonic() - started

    live, generation, confirmed = {("whales", 1)}, 1, 0
    for turn in range(300):
        first = rng.randint(1, 200)
        last = first + rng.randint(0, 20)
        added = {(rng.choice(HEADINGS), rng.randint(first, last + 20)) for _ in range(5)}
        added.add(("whales", 1000 + turn))  # This shows whether the batch was kept.
        lines = f"delete {first}-{last}\n" + "".join(f"add {h}: {p}\n" for h, p in sorted(added))
        output = run_and_kill("apply", lines, rng.uniform(0, 2 * usual_time))
        if turn % 20 == 19:
            run_and_kill("merge", "", rng.uniform(0, 3 * usual_time))

        found = stored()
        if output or found != live:
            live = {(h, page) for h, page in live if not first <= page <= last} | added
            generation += 1
        assert found == live, (turn, found ^ live)
        assert output in ("", f"generation {generation}\n"), (turn, output)
        confirmed += bool(output)

    run("merge")
    assert stored() == live
    assert f"generations 1-{generation}," in run("verify")
    assert len(os.listdir("book")) == 2, os.listdir("book")
    print(f"of 300 batches, {generation - 1} were kept and {confirmed} confirmed")


def ptrace(request, pid=0):
    if ctypes.CDLL(None, use_errno=True).ptrace(request, pid, None, None) != 0:
        raise OSError(ctypes.get_errno(), "ptrace")


# Lets the program make that many system calls. Returns what it printed, and whether it finished.
def run_and_kill_after(command, lines, calls):
    process = start(command, lines, preexec_fn=lambda: ptrace(PTRACE_TRACEME))
    _, status = os.waitpid(process.pid, 0)
    for _ in range(2 * calls):  # It stops on the way into each call, and on the way out.
        assert os.WSTOPSIG(status) == signal.SIGTRAP, status
        ptrace(PTRACE_SYSCALL, process.pid)
        _, status = os.waitpid(process.pid, 0)
        if not os.WIFSTOPPED(status):
            process.returncode = os.waitstatus_to_exitcode(status)
            assert process.returncode == 0, process.returncode
            return process.stdout.read().decode(), True

    os.kill(process.pid, signal.SIGKILL)
    assert process.wait() == -9, process.returncode
    return process.stdout.read().decode(), False


# Says how far a run got, from the files that it left.
def stage_of_book():
    named = [int(number) for number in re.findall(r"segment-(\d+):", run("verify"))]
    names = os.listdir("book")
    on_disk = [int(name[8:]) for name in names if re.fullmatch(r"segment-\d+", name)]
    stage = f"{len(named)} in force"
    if max(on_disk) > max(named):
        stage += ", a new one not named yet"
    elif len(on_disk) > len(named):
        stage += ", old ones not swept yet"
    for kind in ("segment", "manifest"):
        if any(name.startswith(f".{kind}") for name in names):
            stage += f", writing a {kind}"
    return stage


def whales_on(*pages):
    return {("whales", page) for page in pages}


# Makes a large segment and seven small ones, of which the first deletes a page of the large one.
# One more batch makes a merge of just the small ones due. Returns the live locators.
def fill_until_merge_is_near():
    run("init")
    run("apply", lines="add whales: 12 41\n" + "".join(f"add other {n}: 300\n" for n in range(200)))
    run("delete", "40-58")
    for page in range(50, 56):
        run("add", "whales", str(page))
    return whales_on(12, *range(50, 56))


# A finished run leaves the locators `after`. The kills have to meet just these stages, in order.
def kill_at_each_call(command, lines, after, expected_stages):
    shutil.rmtree("book")
    before = fill_until_merge_is_near()
    shutil.copytree("book", "original")

    stages, previous = [], None
    for calls in itertools.count():
        shutil.rmtree("book")
        shutil.copytree("original", "book")
        output, has_finished = run_and_kill_after(command, lines, calls)
        left = (output, {path.name: path.read_bytes() for path in Path("book").iterdir()})
        if left == previous and not has_finished:
            continue  # The last call changed nothing, so this state has been checked.

        previous = left
        stages.append(stage_of_book() + (", confirmed" if output else ""))

        found = stored()
        assert found in (before, after), (calls, found)
        if output:
            assert (output, found) == ("generation 9\n", after), (calls, output, found)

        # The next runs carry on from there, and clear away the leftovers.
        assert run("add", "whales", "999") == f"generation {9 if found == before else 10}\n", calls
        run("merge")
        assert stored() == found | whales_on(999), calls
        assert len(os.listdir("book")) == 2, (calls, os.listdir("book"))
        if has_finished:
            break

    shutil.rmtree("original")
    met = [stage for stage, _ in itertools.groupby(stages)]
    assert met == expected_stages, "the kills met these stages:\n" + "\n".join(met)
    print(f"{command} was killed at {calls} system calls, in {len(met)} stages")


def skip_unless_tracing_works():
    try:
        subprocess.run(["/nonexistent"], preexec_fn=lambda: ptrace(PTRACE_TRACEME))
    except FileNotFoundError:
        return
    except subprocess.SubprocessError:
        with open(os.environ["SKIP_FILE"], "w") as reason:
            reason.write("without ptrace, only the kills at random moments were tried")
        sys.exit(0)


BATCH_STAGES = [
    "8 in force",
    "8 in force, writing a segment",
    "8 in force, a new one not named yet",
    "8 in force, a new one not named yet, writing a manifest",
    "9 in force",
    "9 in force, confirmed",
    "9 in force, writing a manifest, confirmed",
    "9 in force, confirmed",
    "9 in force, writing a segment, confirmed",
    "9 in force, a new one not named yet, confirmed",
    "9 in force, a new one not named yet, writing a manifest, confirmed",
    "2 in force, old ones not swept yet, confirmed",
    "2 in force, confirmed",
]

if __name__ == "__main__":
    kill_at_random()
    skip_unless_tracing_works()

    kill_at_each_call(
        "apply", "delete 12-51\nadd whales: 50\n", whales_on(50, 52, 53, 54, 55), BATCH_STAGES
    )
    kill_at_each_call(
        "apply",
        "begin after 8\ndelete 51\nmove 10-54 to 12\nend\n",
        whales_on(14, 52, 54, 55, 56),
        BATCH_STAGES,
    )

    kill_at_each_call("merge", "", whales_on(12, *range(50, 56)), [
        "8 in force",
        "8 in force, writing a manifest",
        "8 in force",
        "8 in force, writing a segment",
        "8 in force, a new one not named yet",
        "8 in force, a new one not named yet, writing a manifest",
        "1 in force, old ones not swept yet",
        "1 in force",
    ])
