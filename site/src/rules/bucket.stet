// The one bucket, which the calligrapher and the helpers all dip into.
import ./units { ml }

pub const capacity = 5000 * ml

pub type Bucket { pub readonly water: Int }
  claim 0 <= @water <= capacity

pub fn Bucket.new() -> Bucket { Bucket { water: capacity } }

// What doesn't fit is spilled.
pub fn Bucket.fill(edit self, amount: Size) { @water = min(@water + amount, capacity) }

// Takes all of `amount`, or returns false and takes nothing.
pub fn Bucket.dip(edit self, amount: Size) -> Bool {
  claim result == (old @water >= amount)
  claim @water == if result { old @water - amount } else { old @water }

  if @water < amount { return false }
  @water -= amount
  true
}
