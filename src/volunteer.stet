// Those who offer to help with a puzzle, as they're saved.

pub const max_helpers = 5

// A query can't look up an account, so this has a copy of its address, which never changes.
pub data HelpOffer { address: Text, offered_at: Moment, is_declined: Bool = false }

// This stays once they've stopped, since they've still seen the hints.
pub data Helper { address: Text, accepted_at: Moment, has_stopped: Bool = false }

// Where someone stands with a puzzle's desk.
pub type Standing = not_helping | offered | declined | helping
