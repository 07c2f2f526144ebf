// The rules count in whole numbers: time in ticks, and water in microliters.

pub const ticks_per_second = 20

// One milliliter.
pub const ml = 1000
