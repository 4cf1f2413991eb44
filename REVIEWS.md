# Reviews

## 2027-01-06, at 940d4a9: no bug found
- The built program was compared with a model written afresh from the spec, on 13,000 files: 2,274
  timed on a real clock (busy answers, timeouts, slots and tries), 2,806 with many ties, lead times,
  names like keywords or CRLF, and 7,920 damaged ones. Output and exit code always matched, and the
  running time was within 200 ms. No timed event was within 45 ms of a deadline or a timeout.
- The largest orders (12 suppliers, 200 parts, every lead time, the greatest amounts) took 0.3 s at
  most. A quote on the tenth try counts, and 108 call backs in one slot lose nothing.
- Links, pipes, the program piped into itself, a file replaced during a run, a full or closed
  output, and stopping the process during a wait all did as they should.

### For the owner to decide
These known gaps were tried, and could hurt a user. Each file also has `part hood 1`,
`supplier acme 0`, `supplier bolt 0` and `reply bolt 0 quote hood=900`.
1. **By default, a busy supplier is never called back**, since `tries` is 1. With `deadline 3000`,
   `reply acme 0 busy 500` and `reply acme 0 quote hood=100`, Acme is `failed 1` and the total is
   900, not 100. This is the open question in NOTES.md.
2. **A wait that ends after the deadline still holds a slot.** With `deadline 1000`, `slots 1`,
   `tries 2` and `reply acme 0 busy 5000`, nothing happens for a second. Bolt is then `unasked`, and
   the hood is `missing`.
3. **A file cut short inside its last price is accepted**, since the last newline is optional. With
   a last line of `reply acme 0 quote hood=28000` cut to `hood=28`, it prints `total 28`.
4. **A machine that stalls loses a quote, and the supplier is blamed.** With `deadline 1000` and
   `reply acme 500 quote hood=100`, and the process stopped from 0.2 s to 1.2 s, Acme is `late` and
   the total is 900.
5. **A real supplier that ignores a cancel holds everyone up.** This was tried in a copy whose
   player ignores cancels. With `deadline 1000`, `timeout 300`, `slots 1` and
   `reply acme 3000 quote hood=100`, it ran for 3 s, Bolt was `unasked`, and the hood was `missing`.
6. **The file has to fit in memory.** 2.2 GB of replies took 2.1 GB and 11.5 s. A 200 GB file ended
   with `stopped: Memory` and exit code 102, which the spec doesn't list.

## 2027-01-06, at e6960f5: a second look, and no bug found
This looked where the review above didn't.
- Exact edges on a real clock, in 1,560 runs: a quote, failure, busy answer, timeout or call back
  that's due at the very moment of the deadline or a timeout. Nothing late counted or started.
  Limits of 1 ms kept within R8, and 5,000 runs of 120 instant calls in five slots all agreed.
- Two runs of ten minutes, under `nice`. Quotes due 200 ms before the limit counted, one of them
  after `busy 599800`, and those due at the limit didn't. Both runs ended within 10 ms of their time.
- 150 orders of 12 suppliers and 200 parts, built around a known winner, with shuffled replies and
  settings, and free offers that are too slow. Every line of output matched, in under 0.1 s.
- Odd file names (not UTF-8, wildcards, `..` after a link), numbers that would wrap at 32, 64 or 128
  bits, signs, 100,000 leading zeros, IDs of 100 KB and lines of 100 MB were read or refused rightly.
- Nothing was lost when the input pipe, or the output's reader, paused for five and a half minutes.

### For the owner to decide
The six gaps above still stand. These were seen too, and could hurt a user.

7. **A file overwritten in place while it's read can give a mix of old and new prices.** A file had
   `reply a 0 quote hood=100`, 20 MB of blank lines, and `reply b 0 quote lamp=100`. It was
   overwritten, without truncation, with both prices at 900. In 9 of 80 runs it printed `total 1000`
   and exited with 0, though the two versions come to 200 and 1800. Without the blank lines, that
   never happened in 12,000 runs.
8. **A real supplier's code that panics loses everyone's quotes.** README.md says that "a call that
   breaks counts as a failure", which holds for a call that returns `:malformed`. In a copy whose
   player panics for one supplier, the run exited with 101 and printed no report, though another
   supplier had quoted the whole order. The committed player has no such panic.
9. **A busy machine is enough for gap 4.** Take `deadline 1400`, `slots 1`, `tries 10` and twelve
   suppliers, each with nine replies of `5 busy 5` and then a quote after 10 ms. The last quote is
   the cheapest, and is due at 1,200 ms. Sharing one core with four or eight busy processes, 7 of 15
   runs lost it and bought a dearer one. With one such process or none, all 15 got it. Rule 9 in
   NOTES.md makes no exception for load.
10. **As in gap 3, a file cut between lines can lose a limit**, since settings may come last. With
    quotes of `hood=900` and `hood=100@30`, losing a last line of `need 2` buys the hood that takes
    30 days. Requiring a last newline wouldn't catch this.
