// The hints that the desk can choose from for one solver, and the version that says whether they've
// changed.
import codec
import json { Json }
import sha256
import ./insight_map { InsightMap }
import ./progress { Progress }
import ./worded_hint { WordedHint, with_words }

// `others` has the weakest unused hint of each other insight within reach, in the setter's order.
pub data Choices { proposal: WordedHint?, others: List<WordedHint> }

pub fn choices_for(map: InsightMap, so_far: Progress) -> Choices {
  claim succeeds

  proposal = so_far.proposal(map)
  others = so_far.fair_hints(map).filter(hint => hint != proposal)
  Choices {
    proposal: proposal.map(hint => with_words(map, hint)),
    others: others.map(hint => with_words(map, hint)),
  }
}

pub fn version_of(map: InsightMap, so_far: Progress) -> Text {
  claim succeeds

  choices_for(map, so_far).version(so_far.ticked)
}

// This changes just when the choices or the ticks do. It's a hash because a mutation's reply is
// saved for a day, and each tick's has two.
pub fn Choices.version(self, ticked: [Int]) -> Text {
  hints = if @proposal is some(first) { [first] + @others } else { @others }
  codec.hex(sha256.sha256(json.encode(TicksAndHints { ticked: ticked.sorted(), hints })))
}

data TicksAndHints { ticked: List<Int>, hints: List<WordedHint> }

// A new name here would change every version, and so stop an answer in each tab that's open.
TicksAndHints is Json { hints as "offers" }
