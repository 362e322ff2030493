// How much one account may add in a week. Nobody else can delete what it has added, so without
// these limits it could stop the site for good. A lunchroom comes nowhere near them.

pub const puzzles_a_week = 20

pub fn is_in_past_week(at: Moment, now: Moment) -> Bool { now - at < 168h }
