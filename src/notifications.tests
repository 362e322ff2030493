import test_tabs
import server/scenarios { Checkpoint, checkpoint, last_as_reply, wait }
import ./account { signed_in }
import ./main { play }
import ./pair { Pair, ann_and_bo, ann_and_bo_on_example }
import ./people
import ./stages { open_diamond }

with scenarios

// The one mail that they've been sent since the checkpoint, or "" if there's none.
pub fn mail_to(name: Str, since: Checkpoint) -> Text {
  wait(1m)
  sent = since.outgoing_calls("MAIL {name}@example.com")
  expect sent.size <= 1
  if sent.is_empty() { "" } else { last_as_reply(sent).body }
}

pub fn quiet_moment() -> Checkpoint {
  wait(1m)
  checkpoint()
}

test "the solver and the setter are each mailed a link, and nothing that was said" {
  play(() => {
    bo = ann_and_bo()
    since = quiet_moment()
    bo.release()
    bo.ask()
    ending = "{bo.puzzle_id}\n\nYou can turn these emails off on your account's page.\n"
    expect mail_to("bo", since) == "https://app.example/puzzles/{ending}"
    expect mail_to("ann", since) == "https://app.example/desk/{ending}"
  })
}

test "a written reply is mailed once too, as a link with none of its words" {
  play(() => {
    bo = ann_and_bo_on_example()
    since = quiet_moment()
    bo.reply("Keep going")
    ending = "{bo.puzzle_id}\n\nYou can turn these emails off on your account's page.\n"
    expect mail_to("bo", since) == "https://app.example/puzzles/{ending}"
    whole = since.outgoing_calls("MAIL bo@example.com")[0].text
    expect whole.contains("Subject: Your request has been answered\r\n")
    expect not whole.contains("Keep going")
  })
}

// The one mail that Bo gets for an answer, without the two headers that differ in every mail.
fn mail_for(answer: fn()) -> List<Text> {
  since = quiet_moment()
  answer()
  expect mail_to("bo", since) != ""
  lines = since.outgoing_calls("MAIL bo@example.com")[0].text.lines().map(it => Text(it))
  lines.filter(it => not it.starts_with("Date: ") and not it.starts_with("Message-ID: "))
}

test "the mail for a hint that went to everyone is the same as for one that didn't" {
  play(() => {
    bo = ann_and_bo_on_example()
    _ = bo.with_asker("cy")
    shared = mail_for(() => { expect bo.release_to_everyone() == 2 })
    bo.ask()
    expect shared == mail_for(() => bo.release())
  })
}

test "each answer gets a mail of its own, even if they come in quick succession" {
  play(() => {
    bo = ann_and_bo()
    since = quiet_moment()
    for _ in 0..3 {
      bo.release()
      bo.ask()
      bo.reply("Keep going")
      bo.ask()
    }

    wait(1m)
    expect since.outgoing_calls("MAIL bo@example.com").size == 6
  })
}

test "no mail goes to someone who has turned it off, or who has left" with test_tabs {
  play(() => {
    bo = ann_and_bo()
    bo.release()
    since = quiet_moment()
    bo.setter.open_tab("/account").click("Email me about requests and answers")
    bo.ask()
    signed_in("admin").send(Server.people.set_disabled(bo.solver_id, true))
    bo.release()
    expect mail_to("ann", since) == "" and mail_to("bo", since) == ""
  })
}

test "each current helper is mailed about a request, unless their mail is off" {
  set_time_limit(2m)
  play(() => {
    bo = ann_and_bo()
    bo.release()
    [_, _, muted, removed] = ["cy", "di", "ed", "flo"].map(name => bo.with_helper(name)) else never
    muted.solver.send(Server.notifications.turn(false))
    removed.remove()
    bo.with_finisher("gus").offer()
    _ = Pair { ..bo, puzzle_id: open_diamond(bo.setter) }.with_helper("hal")
    since = quiet_moment()
    bo.ask()
    for name in ["ann", "cy", "di"] {
      expect mail_to(name, since).starts_with("https://app.example/desk/{bo.puzzle_id}\n")
    }

    for name in ["bo", "ed", "flo", "gus", "hal"] { expect mail_to(name, since) == "" }
  })
}
