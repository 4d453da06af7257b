// What's in the cupboard, and what it's worth.

// How many packs a purchase was of.
pub type Packs = Int where 1 <= it <= 999, "Enter a whole number from 1 to 999, or leave it blank."
