# Parts quote gatherer

This program helps an auto body estimator buy the parts for a repair. It asks several suppliers for
quotes at once, and waits for them until a deadline. Then it prints the cheapest complete *basket*,
which says where to buy each part. It counts delivery fees, when the parts are needed, and what it
costs to wait for them.

It doesn't call real suppliers yet. You give it a *scenario file*, which lists your parts and your
suppliers, and says how each supplier replies. That's the only file that it can read, since the
limits in package.stet are enforced as it runs.

## Running it
Run this from the project's top folder. Money is always in whole cents, so 10000 is $100, and the
times of calls are in milliseconds (ms).

```sh
stet build
cat > tmp/repair.txt <<END
deadline 600
part hood 1
part clip 10
supplier acme 500
supplier bolt 300
supplier cole 0
reply acme 100 quote hood=10000 clip=100
reply bolt 100 quote clip=40
reply cole 1200 quote hood=100 clip=1
END
tmp/main tmp/repair.txt
```

The repair needs a hood and ten clips. Cole is cheapest, but would answer after the deadline. Bolt's
clips save more than its delivery costs, so the basket is split, and comes to $112:

```text
supplier acme quoted 1
supplier bolt quoted 1
supplier cole late 1
buy hood 1 acme 10000
buy clip 10 bolt 400
delivery acme 500
delivery bolt 300
total 11200
```

## Writing a scenario file
A file needs a deadline and at least one part. It may have up to 200 parts and 12 suppliers. Lines
can come in any order, but a reply must follow the supplier and the parts that it names. SPEC.md has
every form and limit, and NOTES.md has the choices that were made where the spec is silent.

| Line | Meaning |
|-|-|
| `part clip 10` | You need ten clips. They'll all come from one supplier. |
| `supplier acme 500` | Acme charges 500 cents for delivery. List the suppliers that you prefer first. |
| `deadline 600` | All calls stop 600 ms after the asking starts. |
| `timeout 400` | Any one call is given up after 400 ms. By default, only the deadline limits it. |
| `slots 3` | Three suppliers are dealt with at a time, and the rest queue in order. The default is 12. |
| `tries 2` | A supplier may be called twice. After a failure or a timeout, it keeps its slot and is called again in 200 ms. The default is one try. |
| `reply acme 100 quote hood=10000 clip=100` | Acme answers after 100 ms, with these prices for one of each. |
| `reply acme 100 fail` | The call to Acme fails after 100 ms. |
| `reply acme silent` | Acme never answers. |

A supplier's first reply is for its first call, its second for its second, and so on. Once they run
out, it's silent. The lines for [days](#counting-the-days) and [busy suppliers](#busy-suppliers) are
explained below.

## Reading the answer
The answer begins with a line for each supplier, which gives its status and how often it was called.

| Status | Meaning |
|-|-|
| `quoted` | Its quote came before both the deadline and the timeout. Only these prices count. |
| `failed` | It used all its tries without giving a quote in time. |
| `late` | It was called, but the deadline came first, or would come before it could be called back. |
| `unasked` | The deadline came before its turn, so it was never called. |

Next, a `buy` line gives each part's quantity, supplier and cost for that whole quantity. A
`delivery` line gives each fee, and `total` is what it all comes to. If nobody priced some part,
there's no basket, and you get a line such as `missing hood` instead.

| Exit code | Meaning |
|-|-|
| 0 | There's a basket. |
| 3 | Some parts are missing, or can't arrive in time. |
| 2 | The file is malformed, or there wasn't exactly one argument. |
| 1 | The file can't be read. |
| 101 | The output can't be written. For a closed pipe, the code is 141. |
| 102 | The file is too big for memory. It's read whole, so 1 GB of replies takes 1 GB of memory. |

## Two things to watch for
**The file must be complete before the run starts.** It's taken as it's read, and one that's cut
short can look whole: `hood=28000` becomes `hood=28`, or a last line that says when you need the
parts is lost. Put `deadline` last, and the file is refused if it's cut anywhere before that line. A
cut inside the deadline's own number still passes, as a shorter deadline.

**The deadline is firm, even on a busy machine.** While the machine keeps up, a quote counts if it's
due 200 ms before the deadline and its timeout. Load or a stall can make a punctual supplier `late`
or `unasked`, or time its call out, and you may then get a dearer basket, or none.

## Counting the days
A repair waits for its slowest part. These optional forms say how long a part takes to come (its
*lead time*), when it's needed and what waiting costs. Days run from 0 to 365.

| Form | Meaning |
|-|-|
| `supplier acme 500 days 9` | Acme usually takes 9 days. The default is 0. |
| `hood=28500@2` in a quote | This hood takes 2 days, whatever its supplier usually takes. |
| `need 10` | Parts must arrive within 10 days. |
| `part hood 1 need 2` | The hood must arrive within 2 days, whatever the setting says. |
| `waiting 4000 2` | Each day after the first 2 costs 4000 cents, until the last part arrives. |

```sh
cat > tmp/days.txt <<END
deadline 2000
need 10
waiting 4000 2
part hood 1
supplier acme 500 days 9
supplier bolt 500
reply acme 0 quote hood=28500
reply bolt 0 quote hood=30000@3
END
tmp/main tmp/days.txt
```

Here the dearer hood wins, since it saves six days of a rental car. The `ready` line says that
everything is there in 3 days, and that the wait adds 4000 cents to the total:

```text
supplier acme quoted 1
supplier bolt quoted 1
buy hood 1 bolt 30000
delivery bolt 500
arrives hood 3
ready 3 4000
total 34500
```

With `part hood 1 need 2`, neither hood comes in time, so there's no basket. The `supplier` lines
are then followed by `slow hood bolt 3 30000`, the soonest offer, so that you know whom to ring.

## Busy suppliers
`reply acme 100 busy 500` says that Acme answers after 100 ms with no prices, and asks to be called
back 500 ms after that. The wait, from 0 to 600,000 ms, replaces the usual 200 ms pause that once.
Acme keeps its slot meanwhile, and no timeout runs, though the deadline does. A busy answer at or
after the call's timeout isn't heard.

```sh
cat > tmp/busy.txt <<END
deadline 3000
tries 2
part hood 1
supplier acme 500
supplier bolt 300
reply acme 100 busy 500
reply acme 100 quote hood=28000
reply bolt 0 quote hood=30000
END
tmp/main tmp/busy.txt
```

Acme's second call gives the best price, and the answer comes after 700 ms:

```text
supplier acme quoted 2
supplier bolt quoted 1
buy hood 1 acme 28000
delivery acme 500
total 28500
```

**Set `tries` to 2 or more for call backs.** Each call uses up a try, so a supplier that's busy on
its last one is `failed`, whatever its wait, and the default is one try.

Nobody waits for a call back that would start at or after the deadline. That supplier is `late` at
once, and its slot goes to the next in line. A call back that's due before the deadline keeps its
slot, however little time would remain.

## What's proved
What's proved holds for every input, while a test only tries some. `stet prove --thorough` checks
the proofs.

**Choosing the basket** (src/chooser.stet and src/baskets.stet) keeps these rules, for any order and
quotes within the limits:
- You get a basket exactly when every part has a usable offer: a price that comes with a lead time
  within the part's limit. Otherwise you get just the parts that have none, in order.
- A part that's only too slow comes with its soonest offer. Ties go to the cheapest, and then to the
  preferred supplier.
- Each cost is the quantity times a price that the supplier quoted. Its lead time is that price's
  own, or else the supplier's, and is within the part's limit.
- You pay one delivery fee to each supplier that you buy from, and none to any other. The total is
  the costs, plus those fees, plus the cost of waiting for the slowest part.
- No basket of usable offers is cheaper. Ties go to the one that's ready first, and then to your
  preferred suppliers, which leaves just one winner.
- Choosing always ends, and doesn't crash, given enough stack for one nested call per supplier.

**Gathering quotes** (src/gathering.stet and src/call_history.stet) keeps these rules, whatever the
suppliers answer:
- Only the declared suppliers are called, and every call carries the whole order.
- Nobody is called more than `tries` times, and the count of calls started is exact, crashed ones
  included. A `failed` supplier has used all its tries without a quote in time, and an `unasked` one
  was never called.
- The deadline is checked before every call, and nobody is called once it's seen to have passed.
- A quote counts only if it beat both its timeout and the deadline. A `quoted` supplier's prices are
  the ones that it gave in its last call.
- A quote that beats its timeout counts, on a call back as on a first call, unless gathering then
  finds that time has run out.
- A busy answer is heard exactly when it beats its timeout. That supplier is then never called again
  sooner than it asked.
- A wait for a call back only begins if the clock, read after the busy answer, shows that it's due
  to end before the deadline.
- A supplier is only `late` or `unasked` if the deadline has passed, gathering was canceled or its
  pause cut short, or it had tries left and the clock showed that its call back couldn't start
  before the deadline.

**Reading the file** (src/scenario.stet) keeps these rules, for any file that fits in memory:
- The parser always ends, and doesn't crash.
- A file that's accepted has 1 to 200 parts and at most 12 suppliers. No two parts share an ID, nor
  two suppliers a name.

**The whole run** (src/main.stet) keeps these rules:
- Quotes are gathered at most once, and only after the file is accepted.
- Gathering and choosing use the settings, parts and suppliers that the parser read.
- The basket is chosen from all the prices of each `quoted` supplier, and none of any other.
- With exit code 0 or 3, the output is just the report on that gathering and that choice, and the
  code is 0 exactly when there's a basket.
- It exits with 1 only if the file couldn't be read, and with 2 only for a wrong argument count or a
  file that the parser refused. Then nobody has been called, and standard output is empty.

No index in src/ is out of range, and no amount overflows. The compiler also checks that only
gathering calls suppliers, sleeps or starts tasks, so none of those delays the exit once it's over.

## What's only tested
`stet test --thorough --scripts` runs the tests. They check these things, which aren't proved:
- Each supplier is called, and a busy one is called back. The proofs don't show that a call is ever
  made, or that nothing cancels gathering or a pause too soon.
- No more than `slots` calls are under way, and suppliers take their slots in order. A supplier
  keeps its slot through a pause or a wait, and frees it at once if its call back can't come.
- The deadline runs from the start of gathering, a retry waits 200 ms after a failure or a timeout,
  and pauses and waits end on time. Calls are canceled at a timeout or the deadline, and the program
  then ends promptly.
- Timers that fire late don't add up to 200 ms. A machine that's loaded or stalls can still lose a
  quote.
- A call that crashes costs no more than one that fails, and no other call is reported as crashed,
  which would lose its answer.
- Each line of the file is read rightly, prices and waits included, and just the malformed files are
  refused.
- The suppliers reply as the file says, and the report and the messages have the right text.
- Choosing takes under two seconds with 12 suppliers, 200 parts and every lead time in use. It takes
  under 0.2 s on the files that were tried.

Most tests run on a simulated clock. On generated scenarios, they compare the output, exit code and
running time with a timetable worked out by arithmetic and a listing of every basket
(src/models.tests). Gathering is also run with calls that crash, with a clock that's ahead of its
timers, and with every timer firing 0.5% late. The top of src/main.tests says where each rule's
cases are.

On a real clock, test/timing.py tries the largest orders, and expects the program to exit within
200 ms of the deadline or the last timeout, in the best of five runs. slow/drift.py tries the
longest chain of waits, and is run by hand.

## Connecting real suppliers
This section is for a programmer. The program reaches every supplier through one call,
`Suppliers.ask` in src/suppliers.stet. `Suppliers` is a *port*, which is Stet's name for an
interface to the outside world. To use real suppliers, provide that port in src/main.stet, in place
of the player in src/playback.stet, which plays the file's replies.

**A call has to return once it's canceled.** One that doesn't keeps its slot and holds up the exit,
though its quote won't count. A busy supplier's call returns `:busy(wait)` as soon as it has that
answer, and gathering does the waiting.

A call that breaks or crashes is an ordinary failure: it uses a try, and other calls carry on.
Standard error says whose call crashed, and where. That covers a panic, even in a task that the call
started, and running out of stack.

**One kind of crash ends the whole program.** Stet ends it if a panic comes partway through a change
to state that calls share, in a shared type's `edit self` method or an `atomic` block. So keep
whatever could crash, such as reading a supplier's answer, out of those.
