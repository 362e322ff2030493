// How much one account may add in a week. Nobody else can delete what it has added, so without
// these limits it could stop the site for good. A lunchroom comes nowhere near them.

pub const puzzles_a_week = 20

// Each one mails a setter, as does an offer to help, so those count too. This is room for all 90
// hints of the largest puzzle, and 60 more.
pub const requests_a_week = 150

pub fn is_in_past_week(at: Moment, now: Moment) -> Bool { now - at < 168h }
