#!/usr/bin/env python3
# Kills a batch and a merge before each of their system calls.
from tracing import BATCH_STAGES, kill_at_each_call, skip_unless_tracing_works, whales_on

skip_unless_tracing_works()

kill_at_each_call(
    "apply", "delete 12-51\nadd whales: 50\n", whales_on(50, 52, 53, 54, 55), BATCH_STAGES
)

kill_at_each_call("merge", "", whales_on(12, *range(50, 56)), [
    "8 in force",
    "8 in force, writing a manifest",
    "8 in force",
    "8 in force, writing a segment",
    "8 in force, a new one not named yet",
    "8 in force, a new one not named yet, writing a manifest",
    "1 in force, old ones not swept yet",
    "1 in force",
])
