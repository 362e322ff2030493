import test_tabs { BrowserTab, css, role }
import server/scenarios { TestClient, wait }
import ./account { joined, signed_in }
import ./example
import ./example { title_of_3 }
import ./insight_map { details, diamond }
import ./main { play }
import ./pair { ann_and_bo }
import ./puzzles { lockers }
import ./stages { open_diamond }

with scenarios

// Saves a draft whose insights are the diamond's, and returns its id.
pub fn draft_diamond(setter: TestClient) -> Text {
  id = setter.send(Server.puzzles.create(lockers))
  for insight in diamond().insights { setter.send(Server.insights.add(id, insight.details)) }
  id
}

test "each puzzle keeps its own insights" {
  play(() => {
    ann = joined("ann")
    (first, second) = (draft_diamond(ann), draft_diamond(ann))
    ann.send(Server.insights.move(second, 3, 2))
    expect ann.send(Server.insights.list(first)) == diamond().insights
    expect ann.send(Server.insights.list(second)).map(it => it.id) == [1, 3, 2, 4]
  })
}

test "a screen that's out of date can't overwrite or remove an insight" {
  play(() => {
    ann = joined("ann")
    (id, seen) = (draft_diamond(ann), diamond().get(4))
    _ = ann.send(Server.insights.change(id, 4, Edit.of(seen.details, details("E"))))
    late_change = Server.insights.change(id, 4, Edit.of(seen.details, details("F")))
    expect ann.send(late_change) fails e and e.code == "changed_elsewhere"
    expect ann.send(Server.insights.remove(id, Seen.of(seen))) fails e
      and e.code == "changed_elsewhere"
  })
}

test "a screen that's out of date can't move an insight above one that has been removed" {
  play(() => {
    ann = joined("ann")
    id = draft_diamond(ann)
    ann.send(Server.insights.remove(id, Seen.of(diamond().get(4))))
    expect ann.send(Server.insights.move(id, 2, 4)) fails e and e.kind is :invalid
    expect ann.send(Server.insights.list(id)).map(it => it.id) == [1, 2, 3]
  })
}

test "only its setter changes an open puzzle's insights, even with a right guess at them" {
  play(() => {
    bo = ann_and_bo()
    (id, last) = (bo.puzzle_id, diamond().get(4))
    change = Edit.of(last.details, details("E"))
    for other in [copy bo.solver, copy bo.with_helper("di").solver, signed_in("admin")] {
      expect other.send(Server.insights.add(id, details("E"))) fails e and e.kind is :forbidden
      expect other.send(Server.insights.change(id, 4, change)) fails e and e.kind is :forbidden
      expect other.send(Server.insights.move(id, 3, 2)) fails e and e.kind is :forbidden
      expect other.send(Server.insights.remove(id, Seen.of(last))) fails e and e.kind is :forbidden
    }
  })
}

// ## Through the page

test "a setter adds an insight that depends on two others" with test_tabs {
  play(() => {
    ann = joined("ann")
    id = draft_diamond(ann)
    tab = ann.open_tab("/desk/{id}")
    tab.click("Add an insight")
    for earlier in ["D", "A"] {
      tab.type("Depends on", earlier)
      tab.click(role(:option, earlier))
    }

    tab.type("What they have to realize", "E")
    tab.type("Nudge", "E nudge")
    tab.type("Clue", " ")
    tab.type("Giveaway", "E giveaway")
    tab.click("Save")
    expect tab.is_visible("Write this hint in up to 500 characters.")
    tab.type("Clue", "E clue")
    tab.click("Save")

    expect tab.texts(css(".needs"))
      == ["A place to start", "After “A”", "After “A”", "After “B” and “C”", "After “A” and “D”"]
    expect tab.texts(css("dt, dd"))[24..]
      == ["Nudge", "E nudge", "Clue", "E clue", "Giveaway", "E giveaway"]
    expect tab.texts(css(".box")) == ["A", "B", "C", "D", "E"] and tab.count(css(".arrow")) == 6
  })
}

test "each hint's field is marked with its own strength" with test_tabs {
  play(() => {
    ann = joined("ann")
    tab = ann.open_tab("/desk/{draft_diamond(ann)}")
    tab.click("Edit A")
    for (label, words) in [("Nudge", "A nudge"), ("Clue", "A clue"), ("Giveaway", "A giveaway")] {
      expect tab.value(label) == words
      expect tab.texts(css("label:has([aria-label={label}]) .badge")) == [label]
    }
  })
}

test "a setter is told why an insight can't be changed or removed" with test_tabs {
  play(() => {
    ann = joined("ann")
    tab = ann.open_tab("/desk/{draft_diamond(ann)}")
    tab.click("Edit A")
    tab.type("Depends on", "D")
    tab.click(role(:option, "D"))
    tab.click("Save")
    expect tab.has_text(css("dialog"), "That would go in a circle")
    tab.click("Cancel")

    tab.click("Remove C")
    tab.click("Remove")
    expect tab.is_visible("“D” depends on this insight, so change that first.")
    tab.click("Remove D")
    tab.click("Remove")
    expect tab.texts(css(".insight h3")) == ["A", "B", "C"]
  })
}

test "Escape doesn't throw away what's typed in a dialog without asking" with test_tabs {
  play(() => {
    ann = joined("ann")
    tab = ann.open_tab("/desk/{open_diamond(ann)}?tab=insights")
    (button, field) = each(
      ("Add an insight", "Clue"),
      ("Edit B", "Clue"),
      ("Close the puzzle", "The answer (optional)"),
    )

    // With nothing to lose, it just closes the dialog.
    tab.click(button)
    tab.press("escape")
    expect tab.count(css("dialog")) == 0

    // A second Escape only dismisses the question.
    tab.click(button)
    tab.type(field, "Carefully chosen words")
    for _ in 0..2 { tab.press("escape") }
    expect tab.count(css("dialog")) == 1 and tab.value(field) == "Carefully chosen words"
    tab.press("escape")
    expect tab.is_focused("Keep writing")
    tab.click("Discard")
    expect tab.count(css("dialog")) == 0
  })
}

test "a setter moves an insight up the list" with test_tabs {
  play(() => {
    ann = joined("ann")
    tab = ann.open_tab("/desk/{draft_diamond(ann)}")
    tab.focus("Move C")
    for key in ["space", "up", "space"] { tab.press(key) }
    expect tab.texts(css(".insight h3")) == ["A", "C", "B", "D"]
  })
}

test "a move shows at once, and goes back if it's refused" with test_tabs {
  play(() => {
    ann = joined("ann")
    tab = ann.open_tab("/desk/{draft_diamond(ann)}")
    tab.set_network(:late_request(5s))
    tab.focus("Move B")
    for key in ["space", "up", "space"] { tab.press(key) }
    expect tab.texts(css(".insight h3")) == ["B", "A", "C", "D"]
    tab.set_network(:ok)
    wait(10s)
    expect tab.texts(css(".insight h3")) == ["A", "B", "C", "D"]
    expect tab.screen().contains("An insight has to stay below those that it depends on.")
  })
}

// ## When an insight is removed while a form is open

fn remove_in_another_tab(setter: TestClient, puzzle_id: Str, title: Str) {
  other = setter.open_tab("/desk/{puzzle_id}")
  other.click("Remove {title}")
  other.click("Remove")
  other.close()
  wait(5s)
}

fn choose_need(tab: BrowserTab, title: Str) {
  tab.type("Depends on", title)
  tab.click(role(:option, title))
}

fn type_words(tab: BrowserTab, words: Details) {
  tab.type("What they have to realize", words.title)
  tab.type("Nudge", words.hints.nudge)
  tab.type("Clue", words.hints.clue)
  tab.type("Giveaway", words.hints.giveaway)
}

fn needs_shown(tab: BrowserTab) -> List<Text> {
  tab.texts(css("dialog .chip")).map(it => it.replace(" ×", ""))
}

fn saved_details(setter: TestClient, puzzle_id: Str) -> List<Details> {
  setter.send(Server.insights.list(puzzle_id)).map(it => it.details)
}

test "a new insight is saved without a dependency that has been removed" with test_tabs {
  play(() => {
    ann = joined("ann")
    id = ann.send(Server.example.load())
    example = saved_details(ann, id)
    tab = ann.open_tab("/desk/{id}")
    tab.click("Add an insight")
    for at in [2, 4] { choose_need(tab, example[at].title) }
    type_words(tab, details("New"))
    remove_in_another_tab(ann, id, example[4].title)
    expect needs_shown(tab) == [title_of_3]
    tab.click("Save")
    expect tab.count(css("dialog")) == 0
    expect saved_details(ann, id) == example[..4] + [details("New", [3])]
  })
}

test "an edit is saved without a dependency that has been removed" with test_tabs {
  play(() => {
    ann = joined("ann")
    id = ann.send(Server.example.load())
    var expected = saved_details(ann, id)
    ann.send(Server.insights.add(id, details("X")))
    tab = ann.open_tab("/desk/{id}")
    tab.click("Edit {expected[3].title}")
    choose_need(tab, "X")
    tab.type("Clue", "Try 49.")
    remove_in_another_tab(ann, id, "X")
    expect needs_shown(tab) == [title_of_3]
    tab.click("Save")
    expect tab.count(css("dialog")) == 0
    expected[3].hints.clue = "Try 49."
    expect saved_details(ann, id) == expected and expected[3].needs == [3]
  })
}

// What happens to another insight while the form is open. One that's replaced is removed, and then
// a new one is given its title.
type Fate = left_alone | chosen | chosen_and_dropped | chosen_and_removed | chosen_and_replaced

// If both are removed, no other insight is left, and the form has no such field.
test "one Save stores what's typed, and just the dependencies that are shown" with test_tabs {
  set_time_limit(3m)
  play(() => {
    ann = joined("ann")
    id = ann.send(Server.puzzles.create(lockers))
    for title in ["A", "B"] { ann.send(Server.insights.add(id, details(title))) }
    is_editing = each(false, true)
    if is_editing { ann.send(Server.insights.add(id, details("Old"))) }
    tab = ann.open_tab("/desk/{id}")
    tab.click(if is_editing { "Edit Old" } else { "Add an insight" })
    type_words(tab, details("New"))

    var kept = List<Insight>()
    for other in ann.send(Server.insights.list(id))[..2] {
      (fate, title) = (each(Fate.all), other.details.title)
      if fate != :left_alone { choose_need(tab, title) }
      if fate == :chosen { kept.push(other) }
      if fate == :chosen_and_dropped { tab.click("Remove: {title}") }
      if fate is :chosen_and_removed | :chosen_and_replaced {
        ann.send(Server.insights.remove(id, Seen.of(other)))
      }

      if fate == :chosen_and_replaced { ann.send(Server.insights.add(id, other.details)) }
    }

    wait(5s)
    expect needs_shown(tab) == kept.map(it => Text(it.details.title))
    tab.click("Save")
    expect tab.count(css("dialog")) == 0
    expect saved_details(ann, id).has(details("New", kept.map(it => it.id)))
  })
}

test "a Save that names a removed insight is refused, and the next one works" with test_tabs {
  play(() => {
    ann = joined("ann")
    id = draft_diamond(ann)
    tab = ann.open_tab("/desk/{id}")
    tab.click(each("Add an insight", "Edit A"))
    choose_need(tab, "D")
    type_words(tab, details("New"))
    tab.set_network(:late_request(5s))
    tab.click("Save")
    ann.send(Server.insights.remove(id, Seen.of(diamond().get(4))))
    tab.set_network(:ok)
    wait(10s)
    expect tab.has_text(css("dialog"), "An insight that this depends on has been removed.")
    tab.click("Save")
    expect saved_details(ann, id).has(details("New"))
  })
}

// The server only removes an insight once nothing depends on it, so that takes two changes.
test "an edit takes in another tab's change to the dependencies, and its removal" with test_tabs {
  play(() => {
    ann = joined("ann")
    id = draft_diamond(ann)
    tab = ann.open_tab("/desk/{id}")
    tab.click("Edit D")
    tab.type("Clue", "Better")
    change = Edit.of(details("D", [2, 3]), details("D", [1, 2]))
    var expected = ann.send(Server.insights.change(id, 4, change))
    wait(each(0s, 5s))  // The page may get the two changes together or apart.
    ann.send(Server.insights.remove(id, Seen.of(diamond().get(3))))
    wait(5s)
    expect needs_shown(tab) == ["A", "B"]

    // As for any change to the insight that's being edited, the first press only points it out.
    tab.click("Save")
    expect tab.has_text(css("dialog"), "this has changed since you opened it")
    tab.click("Save")
    expected.hints.clue = "Better"
    expect saved_details(ann, id).last() == expected
  })
}
