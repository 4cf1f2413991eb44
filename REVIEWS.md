# Reviews

## 2027-01-06, at 940d4a9: no bug found
- The built program was compared with a model written afresh from the spec, on 13,000 files: 2,274
  timed on a real clock (busy answers, timeouts, slots and tries), 2,806 with many ties, lead times,
  names like keywords or CRLF, and 7,920 damaged ones. Output and exit code always matched, and the
  running time was within 200 ms. No timed event was within 45 ms of a deadline or a timeout.
- The largest orders (12 suppliers, 200 parts, every lead time, the greatest amounts) took 0.3 s at
  most. A quote on the tenth try counts, and 108 call backs in one slot lose nothing.
- Links, pipes, the program piped into itself, a file replaced during a run, a full or closed
  output, and stopping the process during a wait all did as they should.

### For the owner to decide
These known gaps were tried, and could hurt a user. Each file also has `part hood 1`,
`supplier acme 0`, `supplier bolt 0` and `reply bolt 0 quote hood=900`.
1. **By default, a busy supplier is never called back**, since `tries` is 1. With `deadline 3000`,
   `reply acme 0 busy 500` and `reply acme 0 quote hood=100`, Acme is `failed 1` and the total is
   900, not 100. This is the open question in NOTES.md.
2. **A wait that ends after the deadline still holds a slot.** With `deadline 1000`, `slots 1`,
   `tries 2` and `reply acme 0 busy 5000`, nothing happens for a second. Bolt is then `unasked`, and
   the hood is `missing`.
3. **A file cut short inside its last price is accepted**, since the last newline is optional. With
   a last line of `reply acme 0 quote hood=28000` cut to `hood=28`, it prints `total 28`.
4. **A machine that stalls loses a quote, and the supplier is blamed.** With `deadline 1000` and
   `reply acme 500 quote hood=100`, and the process stopped from 0.2 s to 1.2 s, Acme is `late` and
   the total is 900.
5. **A real supplier that ignores a cancel holds everyone up.** This was tried in a copy whose
   player ignores cancels. With `deadline 1000`, `timeout 300`, `slots 1` and
   `reply acme 3000 quote hood=100`, it ran for 3 s, Bolt was `unasked`, and the hood was `missing`.
6. **The file has to fit in memory.** 2.2 GB of replies took 2.1 GB and 11.5 s. A 200 GB file ended
   with `stopped: Memory` and exit code 102, which the spec doesn't list.
