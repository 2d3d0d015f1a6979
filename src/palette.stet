pub const white = "#f6f4ff"
pub const muted = "#a9a6d4"
pub const gold = "#ffd24a"
pub const ink = "#17143f"
pub const card = "#231f5c"
pub const edge = "#463f96"

// Stepping by the golden angle keeps the colors apart, however many entries there are.
pub fn of_entry(entry: Size) -> Text { "hsl({(entry * 137 + 200) % 360},80%,64%)" }
