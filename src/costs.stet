// Adds up the harm and the other costs of cuts.

// This is the one place where split isn't proved not to panic. A total that overflows would take a
// picture with more than a hundred million pixels along one side, or a gap and a page of over ten
// billion rows.
pub inline fn add_costs(a: Int, b: Int) -> Int { a + b }
