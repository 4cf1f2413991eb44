// The one call through which the program reaches suppliers, whether they're played or real.
import ./order { Part, Quote }

pub port Suppliers {
  // Blocks until the supplier answers or the caller cancels. The caller sets the time limit.
  ask(name: Str, parts: [Part]) within forever -> quote(Quote) | failed
}
