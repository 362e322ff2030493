// A puzzle's insights, and which depend on which.
import calls
import server/store
import ../share/strength { Strength }

// This is far more than a lunchtime puzzle needs.
const max_insights = 30

pub type InsightTitle = Text
  where not it.is_blank() and it.char_count() <= 80, "Name the insight in up to 80 characters."

pub type HintText = Text
  where not it.is_blank() and it.char_count() <= 500, "Write this hint in up to 500 characters."

pub data Hints { nudge: HintText, clue: HintText, giveaway: HintText }

pub fn Hints.text(self, strength: Strength) -> HintText {
  claim @says(strength, result)

  match strength {
    :nudge => @nudge
    :clue => @clue
    :giveaway => @giveaway
  }
}

// Whether the setter wrote these words for this strength. It's for the rules and the claims, and
// doesn't call `text`, or a mistake in choosing the words would be in their check too.
pub fn Hints.says(self, strength: Strength, words: Str) -> Bool {
  (strength == :nudge and words == @nudge)
    or (strength == :clue and words == @clue)
    or (strength == :giveaway and words == @giveaway)
}

// `needs` has the ids of the insights that this one directly depends on.
pub data Details { title: InsightTitle, needs: List<Int>, hints: Hints }
pub data Insight { key id: Int, details: Details }

// Whether the ids differ, and each insight comes after all that it needs. That leaves no room for
// a circle, or for needing an insight that doesn't exist.
pub fn is_in_order(insights: [Insight]) -> Bool {
  claim result == every i in 0..insights.size {
    (every j in 0..i { insights[j].id != insights[i].id })
      and every need in insights[i].details.needs {
        any j in 0..i { insights[j].id == need }
      }
  }

  for i, insight in insights {
    if lists(insights[..i], insight.id) or not can_follow(insight, insights[..i]) { return false }
  }

  true
}

fn lists(insights: [Insight], id: Int) -> Bool { insights.any(it => it.id == id) }

fn can_follow(insight: Insight, earlier: [Insight]) -> Bool {
  insight.details.needs.all(need => lists(earlier, need))
}

pub type InOrder = List<Insight> where is_in_order(it)

// An id is never used again, so a tick for a removed insight can't count for a new one.
pub type InsightMap { pub readonly insights: InOrder = [], pub readonly last_id: Int = 0 }

pub InsightMap is store.Row

pub fn InsightMap.new() -> InsightMap { InsightMap {} }

fn InsightMap.position(self, id: Int) -> Size {
  @insights.find_where(it => it.id == id) else fail calls.invalid("That insight has been removed.")
}

pub fn InsightMap.get(self, id: Int) -> Insight { @insights[@position(id)] }

pub spec fn InsightMap.is_above(self, id: Int, other_id: Int) -> Bool {
  any at in 0..@insights.size {
    @insights[at].id == other_id and any higher in 0..at { @insights[higher].id == id }
  }
}

// With no `next_id`, this says that the insight is the last.
pub spec fn InsightMap.is_just_above(self, id: Int, next_id: Int?) -> Bool {
  any at in 0..@insights.size {
    @insights[at].id == id and @insights.get(at + 1)?.id == next_id
  }
}

// Returns the new insight's id. Reordering is part of each edit, so each claims that it loses no
// other insight or dependency.
pub fn InsightMap.add(edit self, details: Details) -> Int {
  claim if succeeds { result == @last_id and @last_id > old @last_id }
  claim if succeeds {
    every insight: Insight {
      @insights.has(insight)
        == ((old @insights).has(insight) or insight == Insight { id: result, details })
    }
  }

  if @insights.size >= max_insights {
    fail calls.invalid("A puzzle can have up to {max_insights} insights.")
  }

  @check_needs(details.needs)
  id = @last_id + 1
  var longer: List<Insight> = copy @insights
  longer.push(Insight { id, details })
  @insights = put_in_order(longer)
  @last_id = id
  id
}

pub fn InsightMap.change(edit self, id: Int, details: Details) {
  claim @last_id == old @last_id
  claim if succeeds {
    every insight: Insight {
      @insights.has(insight)
        == if insight.id == id { insight.details == details } else { (old @insights).has(insight) }
    }
  }

  @check_needs(details.needs)
  var changed: List<Insight> = copy @insights
  changed[@position(id)].details = details
  @insights = put_in_order(changed)
}

// Dropping it from the others' needs instead would bring their hints within reach too early.
pub fn InsightMap.remove(edit self, id: Int) {
  claim @last_id == old @last_id
  claim if succeeds {
    every insight: Insight {
      @insights.has(insight) == (insight.id != id and (old @insights).has(insight))
    }
  }

  if @insights.first_where(it => it.details.needs.has(id)) is some(later) {
    fail calls.invalid("“{later.details.title}” depends on this insight, so change that first.")
  }

  @insights = put_in_order(@insights.filter(it => it.id != id))
}

// Moves an insight to just above another, or to the end if `above` is none.
pub fn InsightMap.move(edit self, id: Int, above: Int?) {
  claim @last_id == old @last_id
  claim every insight: Insight { @insights.has(insight) == (old @insights).has(insight) }
  claim @insights.filter(it => it.id != id) == (old @insights).filter(it => it.id != id)
  claim if succeeds { @is_just_above(id, above) }

  var moved = @insights.filter(it => it.id != id)
  place = if above is none {
    moved.size
  } else {
    moved.find_where(it => it.id == above)
      else fail calls.invalid("The list has changed, so that insight wasn't moved.")
  }

  moved.insert(place, @get(id))
  @insights = InOrder.of(moved)
    else fail calls.invalid("An insight has to stay below those that it depends on.")
}

fn InsightMap.check_needs(self, needs: [Int]) {
  if not needs.all(need => lists(@insights, need)) {
    fail calls.invalid("An insight that this depends on has been removed.")
  }

  if Set.of(needs).size < needs.size { fail calls.invalid("List each earlier insight only once.") }
}

// Keeps the setter's order, except that an insight waits until all that it needs have been placed.
fn put_in_order(take unplaced: List<Insight>) -> InOrder {
  claim if succeeds {
    every insight: Insight { result.has(insight) == (old unplaced).has(insight) }
  }

  var placed = List<Insight>()
  while not unplaced.is_empty() {
    invariant every insight: Insight {
      (placed.has(insight) or unplaced.has(insight)) == (old unplaced).has(insight)
    }

    next = unplaced.find_where(it => can_follow(it, placed))
      else fail calls.invalid("That would go in a circle, so nobody could ever reach this insight.")
    placed.push(unplaced.remove(next))
  }

  InOrder.of(placed) else panic("no two insights have the same id")
}
