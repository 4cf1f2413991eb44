// The one call through which the program reaches suppliers, whether they're played or real.
import ./order { Part, Quote }

pub port Suppliers {
  // Blocks until the supplier answers or the caller cancels. The caller sets the time limit.
  // A supplier that's busy says how long after its answer it may be called back.
  ask(name: Str, parts: [Part]) within forever -> quote(Quote) | busy(wait: Duration) | failed
}
