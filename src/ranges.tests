// The ranges from which tests draw a strip's design.

// Widths from no strip at all to one that has room for every instruction.
pub type Narrow = Int where 0 <= it <= 20

// Widths that have room for any one instruction, but never for all six.
pub type Crowded = Int where 4 <= it <= 14

// Times to load a column that are short enough for a small program to cause loads.
pub type Quick = Int where 1 <= it <= 100
