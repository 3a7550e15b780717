// Finds the gaps on one side of a street, and the station that can fill each.

// A count of house numbers on one side.
pub type GapSize = Int where it >= 0
