// How far one solver has got, and which hints that makes it fair to propose.
import ../share/strength { Strength }
import ./insight_map { Insight, InsightMap }

pub data Hint { insight_id: Int, strength: Strength }

// `ticked` has the ids of the insights that they've shown, and `used` the hints that they've had.
pub data Progress { ticked: List<Int> = [], used: List<Hint> = [] }

pub fn Progress.set_tick(edit self, insight_id: Int, is_ticked: Bool) {
  claim every id: Int {
    @ticked.has(id) == if id == insight_id { is_ticked } else { (old @ticked).has(id) }
  }

  claim @used == old @used

  @ticked.retain(id => id != insight_id)
  if is_ticked { @ticked.push(insight_id) }
}

// The insights that the solver has along with everything before them. Someone who has leapt ahead,
// as by a lucky guess, has a tick that isn't grounded, and no hint builds on that.
fn grounded(map: InsightMap, ticked: [Int]) -> List<Int> {
  claim every id in result { ticked.has(id) }
  claim every insight in map.insights {
    result.has(insight.id)
      == (ticked.has(insight.id) and every need in insight.details.needs { result.has(need) })
  }

  var found = List<Int>()
  for insight in map.insights {
    if ticked.has(insight.id) and insight.details.needs.all(need => found.has(need)) {
      found.push(insight.id)
    }
  }

  found
}

// Whether the solver lacks this insight, and has every one before it.
pub fn Progress.can_reach(self, map: InsightMap, insight: Insight) -> Bool {
  @can_reach_from(grounded(map, @ticked), insight)
}

fn Progress.can_reach_from(self, ground: [Int], insight: Insight) -> Bool {
  not @ticked.has(insight.id) and insight.details.needs.all(need => ground.has(need))
}

pub type Reach = found | within_reach | later

pub fn Progress.reach(self, map: InsightMap, insight: Insight) -> Reach {
  claim (result == :found) == @ticked.has(insight.id)
  claim (result == :within_reach) == @can_reach(map, insight)

  if @ticked.has(insight.id) { return :found }
  if @can_reach(map, insight) { :within_reach } else { :later }
}

fn Progress.weakest_unused(self, insight_id: Int) -> Hint? {
  claim if result is some(hint) { hint.insight_id == insight_id and not @used.has(hint) }
  claim every strength: Strength {
    @used.has(Hint { insight_id, strength })
      or (result is some(hint) and Int(hint.strength) <= Int(strength))
  }

  for strength in Strength.all {
    hint = Hint { insight_id, strength }
    if not @used.has(hint) { return hint }
  }

  none
}

// The weakest unused hint of each insight that's within reach, in the setter's order.
pub fn Progress.fair_hints(self, map: InsightMap) -> List<Hint> {
  // None is for an insight that they have, has been used, or skips a weaker one.
  claim every hint in result { not @ticked.has(hint.insight_id) and not @used.has(hint) }
  claim every hint in result {
    every weaker: Strength {
      if Int(weaker) < Int(hint.strength) { @used.has(Hint { ..hint, strength: weaker }) }
    }
  }

  claim every hint in result {
    any insight in map.insights { insight.id == hint.insight_id and @can_reach(map, insight) }
  }

  // None is left out.
  claim every insight in map.insights {
    if @can_reach(map, insight) and @weakest_unused(insight.id) is some(hint) { result.has(hint) }
  }

  claim are_in_the_setters_order(map, result)

  ground = grounded(map, @ticked)
  reachable = map.insights.filter(it => @can_reach_from(ground, it))
  prove every later in 0..reachable.size {
    every earlier in 0..later { map.is_above(reachable[earlier].id, reachable[later].id) }
  }

  reachable.filter_map(it => @weakest_unused(it.id))
}

spec fn are_in_the_setters_order(map: InsightMap, hints: [Hint]) -> Bool {
  opaque  // Otherwise this crowds the proofs about a release, which don't need it.

  every later in 0..hints.size {
    every earlier in 0..later {
      map.is_above(hints[earlier].insight_id, hints[later].insight_id)
    }
  }
}

// The hint that the app proposes. In a tie, it's for the insight that's higher in the list.
pub fn Progress.proposal(self, map: InsightMap) -> Hint? {
  claim if result is some(hint) { @fair_hints(map).has(hint) }

  // If any hint within reach is unused, then there's a proposal, and it's no stronger.
  claim every insight in map.insights {
    every strength: Strength {
      if @can_reach(map, insight) and not @used.has(Hint { insight_id: insight.id, strength }) {
        result is some(hint) and Int(hint.strength) <= Int(strength)
      }
    }
  }

  // Each fair hint that comes before it is stronger.
  claim if result is some(hint) {
    any at in 0..@fair_hints(map).size {
      @fair_hints(map)[at] == hint
        and every higher in 0..at { Int(hint.strength) < Int(@fair_hints(map)[higher].strength) }
    }
  }

  @fair_hints(map).min_by(hint => Int(hint.strength))
}

// Whether a hint that was proposed for someone else may go to this solver too.
pub fn Progress.can_share(self, map: InsightMap, hint: Hint) -> Bool {
  claim result
    == (@fair_hints(map).has(hint)
      and @proposal(map) is some(own)
      and Int(hint.strength) <= Int(own.strength))

  fair = @fair_hints(map)
  fair.has(hint) and fair.all(other => Int(hint.strength) <= Int(other.strength))
}

// ## No later step is given away

// Whether each of these insights directly depends on the next.
spec fn is_chain(map: InsightMap, ids: [Int]) -> Bool {
  every i in 1..ids.size {
    any insight in map.insights {
      insight.id == ids[i - 1] and insight.details.needs.has(ids[i])
    }
  }
}

// Start at a fair hint's insight, and follow its dependencies back by any path, for any number of
// steps. The solver has the insight where you stop.
pub proof fn solver_has_every_earlier_insight(
  map: InsightMap,
  progress: Progress,
  hint: Hint,
  path: [Int],
  steps: Int,
) {
  require progress.fair_hints(map).has(hint)
  require is_chain(map, path) and 1 <= steps < path.size and path[0] == hint.insight_id
  claim progress.ticked.has(path[steps])
  claim grounded(map, progress.ticked).has(path[steps])

  if steps > 1 {
    solver_has_every_earlier_insight(map, progress, hint, path, steps - 1)
  }
}

// ## No insight within reach is missed

// Whether the solver lacks the insight at this position, and has all that come before it. This
// follows the dependencies themselves, so that it can't share a mistake with `grounded`.
pub spec fn is_within_reach(map: InsightMap, ticked: [Int], at: Size) -> Bool {
  has_all_earlier(map, ticked, at) and not ticked.has(map.insights[at].id)
}

// Whether they have each insight that this one needs, and each that those need, and so on.
spec fn has_all_earlier(map: InsightMap, ticked: [Int], at: Size) -> Bool {
  decreases at

  at < map.insights.size and every earlier in 0..at {
    if map.insights[at].details.needs.has(map.insights[earlier].id) {
      ticked.has(map.insights[earlier].id) and has_all_earlier(map, ticked, earlier)
    }
  }
}

pub proof fn finds_just_those_within_reach(map: InsightMap, progress: Progress, at: Size) {
  require at < map.insights.size
  claim progress.can_reach(map, map.insights[at]) == is_within_reach(map, progress.ticked, at)

  grounded_is_right(map, progress.ticked, at)
}

proof fn grounded_is_right(map: InsightMap, ticked: [Int], count: Size) {
  require count <= map.insights.size
  claim every at in 0..count {
    grounded(map, ticked).has(map.insights[at].id)
      == (ticked.has(map.insights[at].id) and has_all_earlier(map, ticked, at))
  }

  if count > 0 { grounded_is_right(map, ticked, count - 1) }
}
