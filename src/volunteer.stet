// Those who offer to help with a puzzle, as they're saved.

// A query can't look up an account, so this has a copy of its address, which never changes.
pub data HelpOffer { address: Text, offered_at: Moment, is_declined: Bool = false }

// Where someone stands with a puzzle's desk.
pub type Standing = not_helping | offered | declined
