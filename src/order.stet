// An order for a number of good napkins, and what it has taken so far.

pub const max_ordered = 1_000

pub type Quantity = Int where 1 <= it <= max_ordered

pub type Order {
  pub readonly ordered: Quantity,
  pub readonly swaps: Size = 0,  // every LOAD, whether or not the machine asked for it
}

pub fn Order.new(ordered: Quantity) -> Order { Order { ordered } }

pub fn Order.note_swap(edit self) { @swaps += 1 }
