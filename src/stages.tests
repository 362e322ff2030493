import test_tabs { css }
import server/scenarios { TestClient, wait }
import ./account { joined, signed_in }
import ./insight_map { details, diamond }
import ./insights
import ./insights { draft_diamond }
import ./main { play }
import ./puzzles { lockers }

with scenarios

pub fn as_seen(person: TestClient, id: Str) -> Seen<ShownPuzzle> {
  Seen.of(person.send(Server.puzzles.one(id)))
}

// Opens a puzzle whose insights are the diamond's, and returns its id.
pub fn open_diamond(setter: TestClient) -> Text {
  id = draft_diamond(setter)
  setter.send(Server.stages.open(as_seen(setter, id)))
  id
}

test "a puzzle can't be open without an insight" {
  play(() => {
    ann = joined("ann")
    id = ann.send(Server.puzzles.create(lockers))
    opening = Server.stages.open(as_seen(ann, id))
    expect ann.send(opening) fails e and e.message.contains("Add an insight first")
    ann.send(Server.insights.add(id, details("A")))
    ann.send(opening)
    expect ann.send(Server.insights.remove(id, Seen.of(diamond().get(1)))) fails e
      and e.message.contains("needs at least one insight")
  })
}

test "puzzles are listed by when they were first opened, even after a reopening" {
  play(() => {
    ann = joined("ann")
    (later, earlier) = (draft_diamond(ann), open_diamond(ann))
    wait(1h)
    ann.send(Server.stages.open(as_seen(ann, later)))
    wait(1h)
    ann.send(Server.stages.close(as_seen(ann, earlier), "Ten"))
    ann.send(Server.stages.open(as_seen(ann, earlier)))
    listed = joined("bo").send(Server.puzzles.list())
    expect listed.map(it => it.id) == [later, earlier] and listed[1].solution == ""
  })
}

test "staff can close someone else's puzzle, but can't publish an answer or reopen it" {
  play(() => {
    (id, bo, admin) = (open_diamond(joined("ann")), joined("bo"), signed_in("admin"))
    expect not as_seen(bo, id).value.may_close and as_seen(admin, id).value.may_close
    expect bo.send(Server.stages.close(as_seen(bo, id), "")) fails e and e.kind is :forbidden
    expect admin.send(Server.stages.close(as_seen(admin, id), "Ten")) fails e
      and e.kind is :forbidden
    admin.send(Server.stages.close(as_seen(admin, id), ""))
    expect admin.send(Server.stages.open(as_seen(admin, id))) fails e and e.kind is :forbidden
  })
}

test "a draft can't be closed, and a screen that's out of date can't delete an open puzzle" {
  play(() => {
    ann = joined("ann")
    draft = as_seen(ann, draft_diamond(ann))
    expect ann.send(Server.stages.close(draft, "")) fails e
      and e.message == "This puzzle isn't open."
    ann.send(Server.stages.open(draft))
    expect ann.send(Server.stages.delete_draft(draft)) fails e
      and e.message.contains("can't be deleted")
  })
}

// ## Through the page

test "a solver sees a puzzle when it opens, and its answer only if they ask" with test_tabs {
  play(() => {
    ann = joined("ann")
    (desk, home) = (ann.open_tab("/desk/{draft_diamond(ann)}"), joined("bo").open_tab("/"))
    expect not home.is_visible("Lockers")
    desk.click("Open to solvers")
    desk.click("Open it")
    wait(5s)
    expect home.is_visible("Which stay open?") and home.is_visible("Set by ann on Mar 1, 2027")

    desk.click("Close the puzzle")
    desk.type("The answer (optional)", "The ten squares")
    desk.click("Close it")
    wait(5s)
    expect home.texts(css("tbody td")) == ["Lockers", "ann", "Mar 1, 2027"]
    home.click("Lockers")
    expect not home.is_visible("The ten squares") and not home.is_visible("Reopen")
    home.click("Show the answer")
    expect home.is_visible("The ten squares")
  })
}

test "a setter deletes a draft" with test_tabs {
  play(() => {
    ann = joined("ann")
    desk = ann.open_tab("/desk/{draft_diamond(ann)}")
    desk.click("Delete the draft")
    desk.click("Delete")
    expect desk.address() == "/" and not desk.is_visible("Lockers")
  })
}

test "staff close a puzzle from its page, and aren't asked for an answer" with test_tabs {
  play(() => {
    tab = signed_in("admin").open_tab("/puzzles/{open_diamond(joined("ann"))}")
    tab.click("Close the puzzle")
    expect not tab.is_visible("The answer (optional)")
    tab.click("Close it")
    expect tab.is_visible("This puzzle has closed, so it takes no new requests.")
  })
}
