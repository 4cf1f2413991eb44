# Parts quote gatherer

Asks several suppliers at once for repair parts, and prints the cheapest complete basket among the
quotes that came before a deadline. A scenario file gives the order and plays the suppliers. SPEC.md
has its format, and NOTES.md the choices made where the spec is silent.

    stet build
    cat > tmp/repair.txt <<END
    deadline 600
    part hood 1
    part clip 10
    supplier acme 500
    supplier bolt 300
    supplier cole 0
    reply acme 100 quote hood=10000 clip=100
    reply bolt 100 quote clip=40
    reply cole 1200 quote hood=100 clip=1
    END
    tmp/main tmp/repair.txt

prints

    supplier acme quoted 1
    supplier bolt quoted 1
    supplier cole late 1
    buy hood 1 acme 10000
    buy clip 10 bolt 400
    delivery acme 500
    delivery bolt 300
    total 11200

It exits with 0 for a basket, 3 if parts are missing, 2 for wrong arguments or a malformed file,
1 if the file can't be read, and 101 if the output can't be written.

To use real suppliers, provide the `Suppliers` port (src/suppliers.stet) in main, in place of the
player in src/playback.stet.

## What's proved
For any parts, suppliers and counted quotes within the limits, the chooser (src/chooser.stet, with
the rules in src/baskets.stet) does the following.
- It gives a basket exactly when every part has a price, and otherwise just the unpriced parts, in
  order (P1).
- Each cost is the quantity times a price that the supplier quoted. Each supplier that's used has
  one delivery, no other has any, and the total is the costs plus those fees.
- Its basket wins over every possible basket, by total and then by preference, and only one basket
  can (P2).
- It ends, and doesn't panic, given stack for a recursion that's 13 calls deep.

## What's only tested
- Gathering, and so which quotes reach the chooser: slots (P3), timeouts, retries, the deadline and
  prompt exit (P4). It's compared with a timetable worked out by arithmetic, on a simulated clock,
  and test/timing.py runs it on a real one.
- Reading the file, refusing a bad one, and printing the answer.

The limits in package.stet are enforced as it runs: it can read only the file that it's given.
