// The numbers that generated tests draw from.

pub type UpTo4 = Int where 0 <= it <= 4
pub type UpTo8 = Int where 0 <= it <= 8
pub type UpTo9 = Int where 0 <= it <= 9
pub type UpTo12 = Int where 0 <= it <= 12

// A percentage of bends that's far from either extreme.
pub type Middling = Int where 25 <= it <= 75
