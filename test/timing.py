#!/usr/bin/env python3
# Runs the built program, $PROGRAM, on a real clock and on the largest input.
import os
import subprocess
import time


def check(name, lines, exit_code, output, at_least, under):
    with open(name, "w") as file:
        file.writelines(line + "\n" for line in lines)
    # A busy machine can only make a run slower, so one prompt run is enough. Each has to be right.
    for _ in range(5):
        start = time.monotonic()
        run = subprocess.run(
            [os.environ["PROGRAM"], name], capture_output=True, text=True, timeout=50
        )
        took = time.monotonic() - start
        print(f"{name}: {took:.3f} s")
        assert (run.returncode, run.stdout.splitlines(), run.stderr) == (exit_code, output, ""), run
        assert took >= at_least, f"{name} took only {took} s"
        if took < under:
            return
    raise AssertionError(f"{name} never took under {under} s")


# P4: neither a silent supplier nor a late, cheaper quote holds up the exit.
check(
    "deadline",
    ["deadline 1000", "part hood 1", "supplier acme 0", "supplier bolt 0", "supplier cole 0",
     "reply acme 600000 quote hood=1", "reply bolt 0 quote hood=900", "reply cole silent"],
    0,
    ["supplier acme late 1", "supplier bolt quoted 1", "supplier cole late 1",
     "buy hood 1 bolt 900", "delivery bolt 0", "total 900"],
    at_least=1, under=1.2,
)

# P3: twelve calls that time out take four rounds in three slots, and then the run ends early.
names = [f"s{n}" for n in range(12)]
check(
    "slots",
    ["deadline 600000", "timeout 250", "slots 3", "part hood 1"]
    + [f"supplier {name} 0" for name in names],
    3,
    [f"supplier {name} failed 1" for name in names] + ["missing hood"],
    at_least=1, under=1.2,
)

# R13 and R14: waits outlast the timeout, and nobody waits for one that outlasts the deadline.
check(
    "busy",
    ["deadline 1500", "timeout 300", "tries 4", "part hood 1", "supplier acme 0", "supplier bolt 0",
     "reply acme 0 busy 500", "reply acme 0 busy 0", "reply acme 0 busy 500",
     "reply acme 0 quote hood=900", "reply bolt 0 busy 600000", "reply bolt 0 quote hood=1"],
    0,
    ["supplier acme quoted 4", "supplier bolt late 1",
     "buy hood 1 acme 900", "delivery acme 0", "total 900"],
    at_least=1, under=1.2,
)

# Every limit at once, with 30 MB of replies. Every basket from one supplier ties.
ids = [f"p{n}" for n in range(200)]
prices = " ".join(f"{id}=100000000" for id in ids)
check(
    "largest",
    ["deadline 600000", "tries 10"]
    + [f"part {id} 1000" for id in ids]
    + [f"supplier {name} 100000000" for name in names]
    + [f"reply {name} 0 fail" for name in names] * 9
    + [f"reply {name} 0 quote {prices}" for name in names] * 900,
    0,
    [f"supplier {name} quoted 10" for name in names]
    + [f"buy {id} 1000 s0 100000000000" for id in ids]
    + ["delivery s0 100000000", "total 20000100000000"],
    at_least=1.8, under=30,
)

# P5: every slot is held through nine waits, which all run in full. A million replies go unplayed.
check(
    "call-backs",
    ["deadline 600000", "tries 10"]
    + [f"part {id} 1000" for id in ids]
    + [f"supplier {name} 0" for name in names]
    + [f"reply {name} 0 busy 300" for name in names] * 9
    + [f"reply {name} 0 quote {prices}" for name in names]
    + ["reply s0 600000 busy 600000"] * 1_000_000,
    0,
    [f"supplier {name} quoted 10" for name in names]
    + [f"buy {id} 1000 s0 100000000000" for id in ids]
    + ["delivery s0 0", "total 20000000000000"],
    at_least=2.7, under=30,
)


# Choosing takes under two seconds with every lead time in use. Four suppliers have everything at
# once, and each day of waiting for the others saves a cent on a part, so most days beat the last.
def days(supplier, part):
    return 0 if supplier < 4 else 1 + (supplier * 200 + part) % 365


assert {days(s, p) for s in range(12) for p in range(200)} == set(range(366))
slowest = [max(range(12), key=lambda s: days(s, p)) for p in range(200)]
costs = [1000 * (400 - days(s, p)) for p, s in enumerate(slowest)]
check(
    "lead-times",
    ["deadline 600000", "waiting 1 0"]
    + [f"part {id} 1000" for id in ids]
    + [f"supplier {name} 0" for name in names]
    + [f"reply s{s} 0 quote "
       + " ".join(f"p{p}={400 - days(s, p)}@{days(s, p)}" for p in range(200))
       for s in range(12)],
    0,
    [f"supplier {name} quoted 1" for name in names]
    + [f"buy p{p} 1000 s{s} {costs[p]}" for p, s in enumerate(slowest)]
    + [f"delivery s{s} 0" for s in sorted(set(slowest))]
    + [f"arrives p{p} {days(s, p)}" for p, s in enumerate(slowest)]
    + ["ready 365 365", f"total {sum(costs) + 365}"],
    at_least=0, under=2,
)
