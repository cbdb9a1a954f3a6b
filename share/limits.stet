// How many teams a league can have.
pub const min_teams = 2
pub const max_teams = 12
