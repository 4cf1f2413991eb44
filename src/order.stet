// What the estimator wants to buy, who may sell it, and for how much. The limits are the spec's.

pub const max_parts = 200
pub const max_suppliers = 12
pub const max_days = 365

pub type Quantity = Int where 1 <= it <= 1000

// A unit price or a delivery fee.
pub type Cents = Int where 0 <= it <= 100_000_000

pub type Days = Int where 0 <= it <= max_days

// `need` is the part's own limit in days, if that replaces the whole order's.
pub data Part { id: Text, quantity: Quantity, need: Days? = none }

// Suppliers are always listed with the preferred ones first. `days` is the usual lead time.
pub data Supplier { name: Text, fee: Cents, days: Days = 0 }

// A unit price, with its own lead time if that replaces the supplier's usual one.
pub data Price { cents: Cents, days: Days? = none }

// One supplier's unit prices, by part ID.
pub data Quote { prices: Map<Text, Price> = Map() }

// What it costs that the car waits for its parts.
pub data Waiting { per_day: Cents = 0, free_days: Days = 0 }

pub fn Waiting.cost(self, ready: Days) -> Int { @per_day * max(ready - @free_days, 0) }
