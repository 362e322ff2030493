import tasks
import test_tabs { css, open_tab }
import server/scenarios { anonymous, kill, start, wait }
import ./account { join_by_form, joined, signed_in }
import ./main { play }
import ./example
import ./stages
import ./stages { as_seen, open_diamond }

with scenarios

pub const lockers = Wording { title: "Lockers", statement: "Which stay open?" }

test "a colleague joins, writes a draft and rewords it" with test_tabs {
  play(() => {
    tab = open_tab("/")
    join_by_form(tab, "ann")
    tab.click("Set this week's puzzle")
    tab.type("Title", " ")
    tab.type("The puzzle", "Which stay open?")
    tab.click("Save the draft")
    expect tab.is_visible("Enter a title of up to 80 characters.")
    tab.type("Title", "Lockers")
    tab.click("Save the draft")

    tab.click("Read the puzzle")
    tab.click("Edit the wording")
    tab.type("Title", "A hundred lockers")
    tab.click("Save")
    expect tab.texts(css("h1")) == ["A hundred lockers"] and tab.is_visible("Which stay open?")
    open_tab("/").click("Sign out")
    expect tab.is_visible("Sign in") and not tab.is_visible("Which stay open?")
  })
}

test "nobody else sees or rewords a draft, not even an admin" {
  play(() => {
    id = joined("ann").send(Server.puzzles.create(lockers))
    rewording = Server.puzzles.reword(id, Edit.of(lockers, Wording { ..lockers, title: "Mine" }))
    for other in [joined("bo"), signed_in("admin")] {
      expect other.send(Server.puzzles.list()).is_empty()
      expect other.send(Server.puzzles.one(id)) fails e and e.kind is :not_found
      expect other.send(rewording) fails e and e.kind is :not_found
    }

    expect anonymous().send(Server.puzzles.list()) fails e and e.kind is :signed_out
  })
}

test "a solver can't reword an open puzzle" {
  play(() => {
    (id, bo) = (open_diamond(joined("ann")), joined("bo"))
    rewording = Server.puzzles.reword(id, Edit.of(lockers, Wording { ..lockers, title: "Mine" }))
    expect bo.send(rewording) fails e and e.message == "That's only for this puzzle's setter."
  })
}

test "a draft is saved once, even if it's sent again after the server is killed" {
  play(() => {
    ann = joined("ann")
    same_call = ann.with_header("idempotency-key", "k1")
    id = same_call.send(Server.puzzles.create(lockers))
    kill()
    start([])
    expect same_call.send(Server.puzzles.create(lockers)) == id
    expect ann.send(Server.puzzles.list()).size == 1
  })
}

test "a setter can begin 20 puzzles in a week and no more, whichever way they begin them" {
  play(() => {
    (ann, beginning) = (joined("ann"), each(Server.puzzles.create(lockers), Server.example.load()))
    ann.send(Server.stages.close(as_seen(ann, open_diamond(ann))))
    wait(24h)
    for _ in 0..19 { _ = ann.send(beginning) }
    expect ann.send(beginning) fails e and e.message.contains("20 puzzles in a week")
    _ = joined("bo").send(beginning)

    // The first is then a week old, which makes room for just one.
    wait(144h - 1m)
    expect ann.send(beginning) fails e and e.kind is :invalid
    wait(1m)
    draft = ann.send(beginning)
    expect ann.send(beginning) fails e and e.kind is :invalid
    ann.send(Server.stages.delete_draft(as_seen(ann, draft)))
    _ = ann.send(beginning)
  })
}

test "of five puzzles that are begun at once, only those that there's room for are saved" {
  play(() => {
    (ann, beginning) = (joined("ann"), Server.puzzles.create(lockers))
    for _ in 0..18 { _ = ann.send(beginning) }
    replies = simulate(only: [], () => tasks.map_index(5, _ => ann.post_call(beginning)))
    expect replies.map(it => it.status()).sorted() == [200, 200, 400, 400, 400]
  })
}
