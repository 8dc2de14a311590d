// The model's real size, for a grid that's exported in meters.

// In meters.
pub type Chord = F64 where 0.001 <= it <= 100.0
