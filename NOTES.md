# Notes

## Open questions about the spec
- Does rule 14 have to cover a crash partway through a change to state that real suppliers' calls
  share? Stet ends the program then, so README.md tells their author to keep risky code out of such
  changes. Covering it would take a process for each call, which the spec's Reach doesn't allow.

## Rules that must always hold
1. I'm never sold a part that arrives after I need it, and I get a basket whenever every part has a
   usable offer. Otherwise I'm told just which parts have none.
2. No basket of usable offers costs less than mine, waiting included, and none that costs the same
   is ready sooner. Of those that tie on both, I get my preferred suppliers.
3. Every amount is the quoted price times my quantity, and I pay each delivery fee once, and only to
   a supplier that I buy from.
4. A quote that comes at or after the deadline, or its call's timeout, never counts.
5. No more than `slots` calls are under way, nobody is called more than `tries` times, call backs
   included, and nobody is called after the deadline.
6. I never wait past the deadline, nor after every supplier is quoted, failed or late.
7. A file that I got wrong is refused before anyone is called.
8. Every call carries my whole order, and only a `quoted` supplier's own prices are used.
9. While the machine keeps up, a quote that's due at least 200 ms before the deadline and its
   timeout counts, however long its supplier queued for a slot or waited for a call back.
10. A supplier that I've heard say it's busy is never called again sooner than it asked.
11. A quote given on a call back is weighed just like any other.
12. Neither I nor a queued supplier ever waits for a call back that can't start before the deadline.
13. A supplier whose call back is due in time is never given up early.
14. A call that crashes costs me no more than a call that fails.

## Other rules
- Words are separated by one or more spaces, which may also begin or end a line, so a line of spaces
  is blank. A tab, a byte-order mark, or a CR with no LF after it is malformed.
- `usage`, `cannot read` and `malformed` are each followed by a colon and what went wrong.
- The file is read whole, so 1 GB of replies takes 1 GB of memory.
- Numbers in the file may have leading zeros.
- Keywords aren't reserved, and a part may have the same name as a supplier.
- A reply that no call can reach still has to be well formed.
- There are no options: a lone `--help` names a file.
