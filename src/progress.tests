import ./insight_map { details, diamond }

pub fn hint(insight_id: Int, strength: Strength) -> Hint { Hint { insight_id, strength } }

test "a solver who stays stuck gets three ever stronger hints, and then none" {
  var progress = Progress {}
  for strength in [Strength.nudge, :clue, :giveaway] {
    expect progress.proposal(diamond()) == hint(1, strength)
    progress.used.push(hint(1, strength))
  }

  // Being told an insight isn't the same as showing it.
  expect progress.proposal(diamond()) is none
}

test "the weakest hint of all is proposed, and the higher insight wins a tie" {
  var progress = Progress { ticked: [1] }
  expect progress.proposal(diamond()) == hint(2, :nudge)
  progress.used.push(hint(2, :nudge))
  expect progress.proposal(diamond()) == hint(3, :nudge)
  expect progress.fair_hints(diamond()) == [hint(2, :clue), hint(3, :nudge)]
}

test "an insight that needs two others waits for both" {
  expect Progress { ticked: [1, 2] }.fair_hints(diamond()) == [hint(3, :nudge)]
  expect Progress { ticked: [3, 1, 2] }.fair_hints(diamond()) == [hint(4, :nudge)]
}

test "someone who has leapt ahead is taken back to the gap" {
  expect Progress { ticked: [2, 3] }.fair_hints(diamond()) == [hint(1, :nudge)]
}

test "nothing is proposed to someone who has everything, or for an empty map" {
  expect Progress { ticked: [1, 2, 3, 4] }.proposal(diamond()) is none
  expect Progress {}.proposal(InsightMap()) is none
}

// This plain version follows the dependencies themselves, and doesn't rely on the map's order.
fn has_all_before(map: InsightMap, ticked: [Int], id: Int) -> Bool {
  map.get(id).details.needs.all(need => ticked.has(need) and has_all_before(map, ticked, need))
}

// The ids from 1 to `last` whose bits are set.
fn ids_in(bits: u8, last: Int) -> List<Int> {
  List.filled_by(last, i => i + 1).filter(id => (bits >> (id - 1)) & 1 == 1)
}

test "what's within reach matches a plain version, in any map" (needs: [u8; 8], ticks: u8) {
  var map = InsightMap()
  for earlier, bits in needs { _ = map.add(details("A", ids_in(bits, earlier))) }
  progress = Progress { ticked: ids_in(ticks, 8) }
  for insight in map.insights {
    expect progress.can_reach(map, insight)
      == (not progress.ticked.has(insight.id) and has_all_before(map, progress.ticked, insight.id))
  }
}
