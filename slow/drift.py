#!/usr/bin/env python3
# R8 on a real clock: a quote that's due 200 ms before the deadline counts, even when it ends the
# longest chain of waits that the limits allow. It takes two and a half minutes:
#
#     stet build && PROGRAM=tmp/main slow/drift.py
import os
import subprocess
import tempfile
from concurrent.futures import ThreadPoolExecutor

names = [f"s{n}" for n in range(12)]


# Twelve suppliers share one slot and use ten tries each. Only the very last call gets a quote.
def check(name, lines, quote_due_ms):
    with tempfile.NamedTemporaryFile("w") as file:
        start = [f"deadline {quote_due_ms + 200}", "slots 1", "tries 10", "part hood 1"]
        suppliers = [f"supplier {supplier} 0" for supplier in names]
        file.write("\n".join(start + suppliers + lines + ["reply s11 0 quote hood=1"]))
        file.flush()
        # Under `nice`, Linux lets a wait end five times as late.
        run = subprocess.run(
            ["nice", os.environ["PROGRAM"], file.name], capture_output=True, text=True, timeout=200
        )
    output = [f"supplier {supplier} failed 10" for supplier in names[:-1]]
    output += ["supplier s11 quoted 10", "buy hood 1 s11 1", "delivery s11 0", "total 1"]
    assert (run.returncode, run.stdout.splitlines(), run.stderr) == (0, output, ""), (name, run)
    print(f"{name}: passed")


calls = [supplier for supplier in names for _ in range(10)][:-1]
due = len(calls) * 1000 + 12 * 9 * 200
failures = [f"reply {name} 1000 fail" for name in calls]
timeouts = ["timeout 1000"] + [f"reply {name} silent" for name in calls]
busy = [f"reply {name} 200 busy 1000" for name in calls]
with ThreadPoolExecutor() as pool:
    checks = [
        pool.submit(check, "failures", failures, due),
        pool.submit(check, "timeouts", timeouts, due),
        pool.submit(check, "busy", busy, len(calls) * 200 + 12 * 9 * 1000),
    ]
for finished in checks:
    finished.result()
