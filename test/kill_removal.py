#!/usr/bin/env python3
# Kills a removal before each of its system calls. It's apart from kill.py so that each takes well
# under a minute.
from tracing import BATCH_STAGES, kill_at_each_call, skip_unless_tracing_works, whales_on

skip_unless_tracing_works()
kill_at_each_call(
    "apply",
    "remove whales: 12 51\nremove Ahab: 41 52\n",
    whales_on(50, 52, 53, 54, 55),
    BATCH_STAGES,
)
