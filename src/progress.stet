// What "least served" means, wherever the code ranks orders or shelters. Each caller says which
// orders it adds up, and how it breaks a tie.

type Needed = Int where it > 0

// `Order.sent` and `Order.needed`, of one order or added up over several.
pub data Progress { sent: Size, needed: Needed }

// Whether this has been sent a smaller part of its need. The fractions are cross-multiplied, so
// that they're compared exactly. Only the quotas keep a shelter's totals small, and no type says
// so, so the products are in i128, which any two Ints fit.
pub fn Progress.is_behind(self, other: Progress) -> Bool {
  i128(@sent) * other.needed < i128(other.sent) * @needed
}

pub fn Progress.is_level_with(self, other: Progress) -> Bool {
  not @is_behind(other) and not other.is_behind(self)
}

expect Progress { sent: 1, needed: 3 }.is_behind(Progress { sent: 1, needed: 2 })
expect Progress { sent: 1, needed: 2 }.is_level_with(Progress { sent: 2, needed: 4 })
