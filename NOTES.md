# Notes

## Rules that must always hold
1. I'm never sold a part that arrives after I need it, and I get a basket whenever every part has a
   usable offer. Otherwise I'm told just which parts have none.
2. No basket of usable offers costs less than mine, waiting included, and none that costs the same
   is ready sooner. Of those that tie on both, I get my preferred suppliers.
3. Every amount is a `quoted` supplier's own price times my quantity, and I pay each delivery fee
   once, and only to a supplier that I buy from.
4. A quote that comes at or after the deadline, or its call's timeout, never counts. While the
   machine keeps up, one that's due at least 200 ms before both does count. However long its
   supplier queued for a slot or waited for a call back, a quote is weighed just like any other.
5. Every call carries my whole order. No more than `slots` calls are under way, nobody is called
   more than `tries` times, call backs included, and nobody is called after the deadline.
6. A supplier that I've heard say it's busy is never called again sooner than it asked.
7. I never wait past the deadline, nor after every supplier is quoted, failed or late. Neither I nor
   a queued supplier waits for a call back that can't start before the deadline, but one that's due
   in time is never given up early.
8. A call that crashes costs me no more than a call that fails, within the limit that R15 gives.
9. A file that I got wrong is refused before anyone is called.

## Other rules
- Words are separated by one or more spaces, which may also begin or end a line, so a line of spaces
  is blank. A tab, a byte-order mark, or a CR with no LF after it is malformed.
- Numbers in the file may have leading zeros.
- Keywords aren't reserved, and a part may have the same name as a supplier.
- A reply that no call can reach still has to be well formed.
- `usage`, `cannot read` and `malformed` are each followed by a colon and what went wrong.
- There are no options: a lone `--help` names a file.
