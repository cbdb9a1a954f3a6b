// How many teams a league can have.
pub const min_teams = 2
pub const max_teams = 12

// How many leagues one person can be in. A league is kept for good once its season has started.
pub const max_leagues = 100

// How many athletes each side of a trade can give, and how many trades a team can complete a week.
pub const max_traded_athletes = 3
pub const max_weekly_trades = 5
