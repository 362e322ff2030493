// A puzzle, as it's saved.

// A form shows the message that follows each `where`.
pub type Title = Text
  where not it.is_blank() and it.char_count() <= 80, "Enter a title of up to 80 characters."

pub type Statement = Text
  where not it.is_blank() and it.char_count() <= 5_000,
    "Write the puzzle in up to 5,000 characters."

pub type Solution = Text where it.char_count() <= 5_000, "Keep the answer to 5,000 characters."

pub data Wording { title: Title, statement: Statement }

pub type Stage = draft | open | closed

pub data Puzzle {
  setter_id: Text,
  wording: Wording,
  set_at: Moment,  // when it was first opened, or for a draft, when it was begun
  stage: Stage = :draft,
  solution: Solution = "",  // Everyone can read this, so only a closed puzzle has one.
} where stage == :closed or solution.is_empty()
