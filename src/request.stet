// What passes between a solver and the desk, as it's saved and as it's shown.
import ../share/strength { Strength }
import ./progress { Hint }

pub type Description = Text
  where not it.is_blank() and it.char_count() <= 2_000,
    "Say what you've worked out, in up to 2,000 characters."

pub data Request { puzzle_id: Text, description: Description, asked_at: Moment }
pub data ShownRequest { puzzle_id: Text, description: Description, asked_at: Moment }

pub fn Request.shown(self) -> ShownRequest {
  ShownRequest { puzzle_id: @puzzle_id, description: @description, asked_at: @asked_at }
}

// An answered request. `text` is a copy of the hint that was released, or else a written reply.
pub data Exchange {
  request: Request,
  hint: Hint?,
  text: Text,
  answered_at: Moment,
  answerer_id: Text? = none,  // none if it was saved when only the setter could answer
}

// This doesn't say which insight a hint was for, since that would show the shape of the puzzle.
pub data ShownExchange {
  request: ShownRequest,
  strength: Strength?,
  text: Text,
  answered_at: Moment,
  answerer: Text,
}

pub fn Exchange.shown(self, answerer: Str) -> ShownExchange {
  claim result.text == @text and result.strength == @hint?.strength and result.answerer == answerer

  ShownExchange {
    request: @request.shown(),
    strength: @hint?.strength,
    text: @text,
    answered_at: @answered_at,
    answerer,
  }
}

// Whatever is added to ShownExchange, a hint has to look the same whichever insight it was for.
pub proof fn shown_hides_the_insight(
  exchange: Exchange,
  hint: Hint,
  other_id: Int,
  answerer: Text,
) {
  claim Exchange { ..exchange, hint }.shown(answerer)
    == Exchange { ..exchange, hint: Hint { ..hint, insight_id: other_id } }.shown(answerer)
}
