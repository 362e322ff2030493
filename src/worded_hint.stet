// A hint with its insight's title and its own words, as the desk reads it before releasing it.
import json { Json }
import server/backend { User }
import ../share/strength { Strength }
import ./insight_map { InsightMap }
import ./progress { Hint }
import ./state { Release }

pub data WordedHint { key insight_id: Int, title: Text, strength: Strength, text: Text }

pub WordedHint is Json

pub fn with_words(map: InsightMap, hint: Hint) -> WordedHint {
  claim if succeeds { result.hint() == hint and result.quotes(map) }

  Hint { insight_id, strength } = hint
  details = map.get(insight_id).details
  WordedHint { insight_id, title: details.title, strength, text: details.hints.text(strength) }
}

// ## For the claims
// The code works these out for itself, or one slip would change both it and its check.

pub spec fn WordedHint.hint(self) -> Hint { Hint { insight_id: @insight_id, strength: @strength } }

pub spec fn WordedHint.release(self, puzzle_id: Text, sender: User) -> Release {
  Release { puzzle_id, hint: @hint(), text: @text, sender_id: sender.id }
}

// Whether it has the title and the words that the setter wrote for its hint.
pub spec fn WordedHint.quotes(self, map: InsightMap) -> Bool {
  any insight in map.insights {
    insight.id == @insight_id
      and insight.details.title == @title
      and insight.details.hints.says(@strength, @text)
  }
}
