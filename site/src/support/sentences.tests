// What the page says about the flights that many tests fly, all in Bluebell Ride.

// A straight leap with a flare, and one without.
pub const straight = "Left of the birch, under the beech bough and onto the oak."
pub const unflared = "Hit the oak at 9.4 m/s. Flare sooner, to get down to 7.0 m/s."

// Pip's line, as a book lists it.
pub const pips = "Pip’s line: Left of the birch, right of the aspen and onto the maple."
