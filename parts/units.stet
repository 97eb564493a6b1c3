// The numbers that the pacer deals in. The user chooses what a unit of space or of work is.

pub type Space = Int where it >= 0
pub type Work = Int where it >= 0

// Any number that the user picks to tell producers apart, such as a thread's or a connection's.
pub type Producer = Int
