// The game's fixed numbers, which the server enforces and the page explains.
pub const min_players = 2
pub const max_players = 5
pub const max_rooms_each = 20
