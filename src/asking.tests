import tasks
import server/scenarios { TestClient, wait }
import ./account { joined }
import ./main { play }
import ./stages
import ./stages { as_seen, open_diamond }
import ./insights { draft_diamond }

with scenarios

pub fn own_request(solver: TestClient) -> ShownRequest {
  solver.send(Server.asking.waiting()) else panic("no request is open")
}

test "a solver has one request open at a time, across all puzzles" {
  play(() => {
    (ann, bo) = (joined("ann"), joined("bo"))
    (first, second) = (open_diamond(ann), open_diamond(ann))
    bo.send(Server.asking.ask(first, "Nothing yet"))
    for id in [copy first, copy second] {
      expect bo.send(Server.asking.ask(id, "Me again")) fails e
        and e.message.contains("already have a request")
    }

    bo.send(Server.asking.withdraw(Seen.of(own_request(bo))))
    bo.send(Server.asking.ask(second, "Me again"))
  })
}

test "of five requests that are sent at once, exactly one is taken" {
  play(() => {
    (id, bo) = (open_diamond(joined("ann")), joined("bo"))
    simulate(only: [], () => {
      replies = tasks.map_index(5, i => bo.post_call(Server.asking.ask(id, "Try {i}")))
      expect replies.map(it => it.status()).sorted() == [200, 400, 400, 400, 400]
    })
  })
}

test "nobody asks about their own puzzle, a draft or one that has closed" {
  play(() => {
    (ann, bo) = (joined("ann"), joined("bo"))
    (draft, id) = (draft_diamond(ann), open_diamond(ann))
    expect ann.send(Server.asking.ask(id, "Help")) fails e and e.kind is :forbidden
    expect bo.send(Server.asking.ask(draft, "Help")) fails e and e.kind is :not_found
    ann.send(Server.stages.close(as_seen(ann, id)))
    expect bo.send(Server.asking.ask(id, "Help")) fails e and e.message.contains("has closed")
  })
}

test "a screen that's out of date can't withdraw or reword a newer request" {
  play(() => {
    (id, bo) = (open_diamond(joined("ann")), joined("bo"))
    bo.send(Server.asking.ask(id, "Help"))
    first = own_request(bo)
    bo.send(Server.asking.withdraw(Seen.of(first)))
    wait(1s)
    bo.send(Server.asking.ask(id, "Help"))
    gone = "That request has already been answered or withdrawn."
    expect bo.send(Server.asking.withdraw(Seen.of(first))) fails e and e.message == gone
    expect bo.send(Server.asking.reword(first.asked_at, Edit.of("Help", "More"))) fails e
      and e.message == gone
  })
}
