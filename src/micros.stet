// Delay, and times within a watch, are counted in microseconds.
pub type Micros = Int where it >= 0
