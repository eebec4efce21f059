// The game's fixed numbers, which the server enforces and the page explains.
pub const min_players = 2
pub const max_players = 5
pub const max_rooms_each = 20
pub const cards_each = 2
pub const max_cards = max_players * cards_each
pub const max_runs = 5
pub const lines_kept = 100
pub const max_spills_a_day = 500

// How long a turn lasts before another player may skip it.
pub const patience: Duration = 2m
