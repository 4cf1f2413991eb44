// What the estimator wants to buy, who may sell it, and for how much. The limits are the spec's.

pub const max_parts = 200
pub const max_suppliers = 12

pub type Quantity = Int where 1 <= it <= 1000

// A unit price or a delivery fee.
pub type Cents = Int where 0 <= it <= 100_000_000

pub data Part { id: Text, quantity: Quantity }

// Suppliers are always listed with the preferred ones first.
pub data Supplier { name: Text, fee: Cents }

// One supplier's unit prices, by part ID.
pub data Quote { prices: Map<Text, Cents> = Map() }
