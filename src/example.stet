// A worked example, which shows a first-time setter what insights and hints look like.
import server/backend { Tx, User }
import server/private_rows { Private }
import ./insight_map { Details, Hints, InsightMap }
import ./puzzle { Wording }
import ./puzzles
import ./state { State }

// Saves the example as a draft of the user's own, and returns its id.
export mutation load(user: User, edit db: State, edit tx: Tx) -> Text {
  var map = InsightMap()
  for details in insights { _ = map.add(details) }
  id = puzzles.begin(user, edit db, edit tx, wording)
  db.insights.insert(id, Private(user.id, map))
  id
}

const wording = Wording {
  title: "The hundred lockers",
  statement: """
    A corridor has 100 lockers, all shut, and 100 people walk down it in turn. The first flips every door: opening it if it's shut, and shutting it if it's open. The second flips every second door, the third every third door, and so on.

    When the last person has gone by, how many lockers are open?
    """,
}

// Their ids count from 1.
const insights: List<Details> = [
  Details {
    title: "A door is flipped once for each divisor",
    needs: [],
    hints: Hints {
      nudge: "Try following one locker, and not one person.",
      clue: "Who touches locker 12? What do their numbers have in common?",
      giveaway: "Person k flips locker n exactly when k divides n.",
    },
  },
  Details {
    title: "An odd number of flips leaves it open",
    needs: [],
    hints: Hints {
      nudge: "Does it matter what order they walk in?",
      clue: "What do two flips do to a door? What about three?",
      giveaway: "A door ends up open exactly when it's flipped an odd number of times.",
    },
  },
  Details {
    title: "Divisors come in pairs",
    needs: [1],
    hints: Hints {
      nudge: "Write out the divisors of a few numbers, in order.",
      clue: "Multiply the first divisor of 24 by the last. Now work inward.",
      giveaway: "Each divisor d of n has a partner, n ÷ d.",
    },
  },
  Details {
    title: "Only a square has an unpaired divisor",
    needs: [3],
    hints: Hints {
      nudge: "Does the pairing always come out neatly?",
      clue: "Pair up the divisors of 36.",
      giveaway: "A divisor is its own partner only when the number is a perfect square.",
    },
  },
  Details {
    title: "The ten squares are the open lockers",
    needs: [2, 4],
    hints: Hints {
      nudge: "You have two facts that haven't met yet.",
      clue: "Which numbers have an odd number of divisors?",
      giveaway: "The open lockers are 1, 4, 9 and so on to 100, so there are ten.",
    },
  },
]
