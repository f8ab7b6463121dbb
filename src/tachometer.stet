// Moves a shift to where a driver can read it on the tachometer.

// The rpm between the dial's marks, which start at 0.
pub type Spacing = Int where min_spacing <= it <= max_spacing
pub const min_spacing = 10
pub const max_spacing = 1000
