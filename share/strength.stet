// The three hints of an insight, from the weakest to the strongest.
pub table Strength | label: Str | advice: Str {
  nudge            | "Nudge"    | "Points them somewhere, without saying what they'll find."
  clue             | "Clue"     | "Says what to look for."
  giveaway         | "Giveaway" | "Hands over this insight, and nothing that comes after it."
}
