# Notes

## Open questions about the spec
- **What is "space-separated"?** Taken as one or more spaces, which may also begin or end a line, so
  a line of spaces is blank. A tab, a byte-order mark, or a CR with no LF after it is malformed.
- **Is the word on standard error the whole message?** Taken as its start: `usage`, `cannot read`
  and `malformed` are each followed by a colon and what went wrong.
- **May a real supplier ignore a cancel?** Taken as no, since the spec calls the call cancellable,
  and the player never does. One that did would keep its slot past its timeout, so others could go
  `unasked`, and would hold up the answer past the deadline. The alternative is to run each real
  call in a process that can be killed.
- **Do "unlimited" reply lines include a file that's larger than memory?** Taken as no: the file is
  read whole, so 1 GB of replies takes 1 GB. The alternative is to read it a line at a time.

## Rules that must always hold
1. I get a basket whenever every part has a price. Otherwise I'm told just which parts have none.
2. No other basket is cheaper than mine, and of equally cheap ones I get my preferred suppliers.
3. Every amount is the quoted price times my quantity, and I pay each delivery fee once, and only to
   a supplier that I buy from.
4. A quote that comes at or after the deadline, or its call's timeout, never counts.
5. No more than `slots` calls are under way, nobody is called more than `tries` times, and nobody is
   called after the deadline.
6. I never wait past the deadline, nor after every supplier is quoted or failed.
7. A file that I got wrong is refused before anyone is called.
8. Every call carries my whole order, and only a `quoted` supplier's own prices are used.
9. A quote that's due at least 200 ms before the deadline and its timeout counts, however long its
   supplier queued for a slot.

## Other rules
- Numbers in the file may have leading zeros.
- Keywords aren't reserved, and a part may have the same name as a supplier.
- A reply that no call can reach still has to be well formed.
- There are no options: a lone `--help` names a file.
