#!/usr/bin/env python3
# Kills batches and merges at random moments on a real disk, and compares the index with a model.
# The kills pile their leftovers on each other, but nothing says where they land.
import os
import random
import time

from helpers import HEADINGS, run, start, stored


def run_and_kill(command, lines, delay):
    process = start(command, lines)
    time.sleep(delay)
    process.kill()
    assert process.wait() in (0, -9), process.returncode
    return process.stdout.read().decode()


def kill_at_random():
    rng = random.Random(1)
    run("init")
    started = time.monotonic()
    run("add", "whales", "1")
    usual_time = time.monotonic() - started

    live, generation, confirmed = {("whales", 1)}, 1, 0
    for turn in range(300):
        first = rng.randint(1, 200)
        last = first + rng.randint(0, 20)
        added = {(rng.choice(HEADINGS), rng.randint(first, last + 20)) for _ in range(5)}
        added.add(("whales", 1000 + turn))  # This shows whether the batch was kept.
        lines = f"delete {first}-{last}\n" + "".join(f"add {h}: {p}\n" for h, p in sorted(added))
        output = run_and_kill("apply", lines, rng.uniform(0, 2 * usual_time))
        if turn % 20 == 19:
            run_and_kill("merge", "", rng.uniform(0, 3 * usual_time))

        found = stored()
        if output or found != live:
            live = {(h, page) for h, page in live if not first <= page <= last} | added
            generation += 1
        assert found == live, (turn, found ^ live)
        assert output in ("", f"generation {generation}\n"), (turn, output)
        confirmed += bool(output)

    run("merge")
    assert stored() == live
    assert f"generations 1-{generation}," in run("verify")
    assert len(os.listdir("book")) == 2, os.listdir("book")
    print(f"of 300 batches, {generation - 1} were kept and {confirmed} confirmed")


kill_at_random()
