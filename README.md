# Parts quote gatherer

Asks several suppliers at once for repair parts, and prints the cheapest complete basket among the
quotes that came before a deadline. A scenario file gives the order and plays the suppliers. SPEC.md
has its format, and NOTES.md the choices made where the spec is silent.

    stet build
    cat > tmp/repair.txt <<END
    deadline 600
    part hood 1
    part clip 10
    supplier acme 500
    supplier bolt 300
    supplier cole 0
    reply acme 100 quote hood=10000 clip=100
    reply bolt 100 quote clip=40
    reply cole 1200 quote hood=100 clip=1
    END
    tmp/main tmp/repair.txt

prints

    supplier acme quoted 1
    supplier bolt quoted 1
    supplier cole late 1
    buy hood 1 acme 10000
    buy clip 10 bolt 400
    delivery acme 500
    delivery bolt 300
    total 11200

It exits with 0 for a basket, 3 if parts are missing or slow, 2 for wrong arguments or a malformed
file, 1 if the file can't be read, and 101 if the output can't be written (141 for a closed pipe).
The file is read whole, so 1 GB of replies takes 1 GB of memory, and a file that's too big for
memory ends it with 102.

**The file must be complete before the run starts.** It's taken as it's read, and one that's cut
short can look whole: `hood=28000` becomes `hood=28`, or a last line of `need 2` is lost. Put
`deadline` last, and the file is refused if it's cut anywhere before that line. A cut inside the
deadline's own number still passes, as a shorter deadline.

**The deadline is firm, even on a busy machine.** While the machine keeps up, a quote counts if it's
due 200 ms before the deadline and its timeout. Load or a stall can make a punctual supplier `late`
or `unasked`, or time its call out, and you may then get a dearer basket, or none.

To use real suppliers, provide the `Suppliers` port (src/suppliers.stet) in main, in place of the
player in src/playback.stet. A call has to return once it's canceled: one that doesn't keeps its
slot and holds up the exit, though its quote won't count. A busy supplier's call returns
`:busy(wait)` as soon as it has that answer, and gathering does the waiting.

A call that breaks or crashes is an ordinary failure: it uses a try, and other calls carry on.
Standard error says whose call crashed, and where. That covers a panic, even in a task that the call
started, and running out of stack. But Stet ends the whole program if a panic comes partway through
a change to state that calls share, in a shared type's `edit self` method or an `atomic` block. So
keep whatever could crash, such as reading a supplier's answer, out of those.

## Busy suppliers
`reply acme 100 busy 500` says that Acme answers after 100 ms with no prices, and asks to be called
back 500 ms after that. The wait, from 0 to 600,000 ms, replaces the usual 200 ms pause that once.
Acme keeps its slot meanwhile, and no timeout runs, though the deadline does. A busy answer at or
after the call's timeout isn't heard.

    deadline 3000
    tries 2
    part hood 1
    supplier acme 500
    supplier bolt 300
    reply acme 100 busy 500
    reply acme 100 quote hood=28000
    reply bolt 0 quote hood=30000

prints, after 700 ms,

    supplier acme quoted 2
    supplier bolt quoted 1
    buy hood 1 acme 28000
    delivery acme 500
    total 28500

**Set `tries` to 2 or more for call backs.** Each call uses up a try, so a supplier that's busy on
its last one is `failed`, whatever its wait, and the default is one try.

Nobody waits for a call back that would start at or after the deadline. That supplier is `late` at
once, and its slot goes to the next in line. A call back that's due before the deadline keeps its
slot, however little time would remain.

## Counting the days
A repair waits for its slowest part. These optional forms say when parts come, when they're needed
and what waiting costs. Days run from 0 to 365.

| Form | Meaning |
|-|-|
| `supplier acme 500 days 9` | Acme usually takes 9 days. The default is 0. |
| `hood=28500@2` in a quote | This hood takes 2 days, whatever its supplier usually takes. |
| `need 10` | Parts must arrive within 10 days. |
| `part hood 1 need 2` | The hood must arrive within 2 days, whatever the setting says. |
| `waiting 4000 2` | Each day after the first 2 costs 4000 cents, until the last part arrives. |

Here the dearer hood wins, since it saves six days of a rental car:

    deadline 2000
    need 10
    waiting 4000 2
    part hood 1
    supplier acme 500 days 9
    supplier bolt 500
    reply acme 0 quote hood=28500
    reply bolt 0 quote hood=30000@3

prints

    supplier acme quoted 1
    supplier bolt quoted 1
    buy hood 1 bolt 30000
    delivery bolt 500
    arrives hood 3
    ready 3 4000
    total 34500

With `part hood 1 need 2`, neither offer is usable, so there's no basket. The `supplier` lines are
then followed by `slow hood bolt 3 30000`, the soonest offer, so that you know whom to ring.

## What's proved
P1 to P7 and R8 are the names of rules in SPEC.md.

**Choosing the basket** (src/chooser.stet and src/baskets.stet), for any order and quotes within the
limits:
- You get a basket exactly when every part has a usable offer: a price that comes with a lead time
  within the part's limit. Otherwise you get just the parts that have none, in order (P1).
- A part that's only too slow comes with its soonest offer. Ties go to the cheapest, and then to the
  preferred supplier.
- Each cost is the quantity times a price that the supplier quoted. Its lead time is that price's
  own, or else the supplier's, and is within the part's limit.
- You pay one delivery fee to each supplier that you buy from, and none to any other. The total is
  the costs, plus those fees, plus the cost of waiting for the slowest part.
- No basket of usable offers is cheaper. Ties go to the one that's ready first, and then to your
  preferred suppliers, which leaves just one winner (P2).
- Choosing always ends, without a panic.

**Gathering quotes** (src/gathering.stet), whatever the suppliers answer:
- Only the declared suppliers are called, and every call carries the whole order.
- Nobody is called more than `tries` times, and the count of calls started is exact, crashed ones
  included. A `failed` supplier has used all its tries without a quote in time, and an `unasked` one
  was never called.
- The deadline is checked before every call, and nobody is called once it's seen to have passed.
- A quote counts only if it beat both its timeout and the deadline. A `quoted` supplier's prices are
  the ones that it gave in its last call.
- A quote that beats its timeout counts, on a call back as on a first call, unless gathering then
  finds that time has run out (P5).
- A busy answer is heard exactly when it beats its timeout. That supplier is then never called again
  sooner than it asked (P5).
- A wait for a call back only begins if the clock, read after the busy answer, shows that it's due
  to end before the deadline (P6).
- A supplier is only `late` or `unasked` if the deadline has passed, gathering was canceled or its
  pause cut short, or it had tries left and the clock showed that its call back couldn't start
  before the deadline (P6).

These proofs don't show that a call is ever made. So it's only tested that each supplier is called,
that a busy one is called back, and that nothing cancels gathering or a pause too soon. It's also
only tested that a retry waits 200 ms after a failure or a timeout, and that the deadline runs from
the start of gathering. A call that's reported as crashed gives no answer, and it's only tested that
no other call is reported so.

**Reading the file** (src/scenario.stet), for any file that fits in memory:
- The parser always ends, without a panic.
- A file that's accepted has 1 to 200 parts and at most 12 suppliers. No two parts share an ID, nor
  two suppliers a name.

**The whole run** (src/main.stet):
- Quotes are gathered at most once, and only after the file is accepted.
- Gathering and choosing use the settings, parts and suppliers that the parser read.
- The basket is chosen from all the prices of each `quoted` supplier, and none of any other.
- With exit code 0 or 3, the output is just the report on that gathering and that choice, and the
  code is 0 exactly when there's a basket. The report's text is only tested.
- It exits with 1 only if the file couldn't be read, and with 2 only for a wrong argument count or a
  file that the parser refused. Then nobody has been called, and standard output is empty.

No index in src/ is out of range, and no amount overflows. The compiler also checks that only
gathering calls suppliers, sleeps or starts tasks, so none of those delays the exit once it's over.

## What's only tested
- When things happen in gathering: slots (P3) and their order, keeping one through a pause or a
  wait, ending those on time, freeing a slot at once when a call back can't come, cancelling at a
  timeout or the deadline, and ending promptly (P4). It's compared with a timetable worked out by
  arithmetic, on a simulated clock, and is also run on a clock that's ahead of its timers.
- That a crash costs no more than a failure (P7): gathering follows the same timetable when calls
  crash where they would have failed or been canceled.
- That late timers don't add up to 200 ms (R8), with every simulated timer firing 0.5% late.
  slow/drift.py tries the longest chain of waits on a real clock, and is run by hand. A machine
  that's loaded or stalls can still lose a quote.
- That the parser reads each line rightly, prices and waits included, and refuses just the malformed
  files.
- That choosing takes under two seconds with 12 suppliers, 200 parts and every lead time in use
  (test/timing.py). It takes under 0.2 s on the files that were tried.
- That the player follows its script, and the text of the report and the messages.
- The whole program: on generated scenarios, its output, exit code and simulated running time match
  that timetable and a listing of every basket (src/models.tests). On a real clock, test/timing.py
  expects it to exit within 200 ms of the deadline or the last timeout, in the best of five runs.

The limits in package.stet are enforced as it runs: it can read only the file that it's given.
