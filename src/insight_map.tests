pub fn details(title: Str, needs: [Int] = []) -> Details {
  hints = Hints { nudge: "{title} nudge", clue: "{title} clue", giveaway: "{title} giveaway" }
  Details { title, needs, hints }
}

// B and C each need A, and D needs both of them. Their ids are 1 to 4.
pub fn diamond() -> InsightMap {
  var map = InsightMap()
  for insight in [details("A"), details("B", [1]), details("C", [1]), details("D", [2, 3])] {
    _ = map.add(insight)
  }

  map
}

fn titles(map: InsightMap) -> Text { map.insights.map(it => Text(it.details.title)).join("") }

test "an insight that comes to need a later one moves below it" {
  var map = diamond()
  map.change(2, details("B", [3]))
  expect titles(map) == "ACBD"
}

test "an insight can't depend on itself, however indirectly" {
  var map = diamond()
  expect map.change(1, details("A", [each(1, 2, 4)])) fails e and e.message.contains("circle")
  expect map == diamond()
}

test "an insight can't need one that doesn't exist, or need one twice" {
  var map = diamond()
  expect map.add(details("E", [each(0, 5)])) fails e and e.message.contains("has been removed")
  expect map.add(details("E", [1, 1])) fails e and e.message.contains("only once")
}

test "an insight stays while another needs it, and its id is never used again" {
  var map = diamond()
  expect map.remove(3) fails e and e.message.starts_with("“D” depends on this insight")
  map.remove(4)
  expect map.add(details("E")) == 5 and titles(map) == "ABCE"
}

test "the setter can reorder insights, but not past what they depend on" {
  var map = diamond()
  map.move(3, 2)
  expect titles(map) == "ACBD"
  expect map.move(4, 2) fails e and e.message.contains("has to stay below")
  expect map.move(1, none) fails e and e.message.contains("has to stay below")
}

test "a puzzle has at most 30 insights" {
  var map = InsightMap()
  for _ in 0..30 { _ = map.add(details("A")) }
  expect map.add(details("A")) fails e and e.message == "A puzzle can have up to 30 insights."
}
