// The names and sentences that the page shows.

pub const letters = ["A", "B", "C", "D", "E", "F"]

// Whose hole each one is. The last of them is still stuck.
pub const unicorns = ["Clover", "Bramble", "Juniper", "Thistle", "Marigold", "Humphrey"]
