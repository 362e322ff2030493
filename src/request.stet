// What passes between a solver and a setter, as it's saved and as it's shown.

pub type Description = Text
  where not it.is_blank() and it.char_count() <= 2_000,
    "Say what you've worked out, in up to 2,000 characters."

pub data Request { puzzle_id: Text, description: Description, asked_at: Moment }
pub data ShownRequest { puzzle_id: Text, description: Description, asked_at: Moment }

pub fn Request.shown(self) -> ShownRequest {
  ShownRequest { puzzle_id: @puzzle_id, description: @description, asked_at: @asked_at }
}
