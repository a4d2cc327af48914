#!/usr/bin/env python3
# Kills a move before each of its system calls. It's apart from kill.py so that each takes well
# under a minute.
from tracing import BATCH_STAGES, kill_at_each_call, skip_unless_tracing_works, whales_on

skip_unless_tracing_works()
kill_at_each_call(
    "apply",
    "begin after 8\ndelete 51\nmove 10-54 to 12\nend\n",
    whales_on(14, 52, 54, 55, 56),
    BATCH_STAGES,
)
