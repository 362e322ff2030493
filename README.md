# Just One Small Hint

This is a hint desk for a lunchroom puzzle group. It finds the gentlest nudge for someone who is stuck, without giving away a later step.

A *setter* writes a puzzle, and privately lists its *insights*, which of them depend on which, and three hints for each: a nudge, a clue and a giveaway. A *solver* who is stuck says what they've worked out. At the puzzle's *desk*, the setter ticks the insights that this shows, and the app proposes a hint. The setter can release it, share it with everyone waiting whom it suits, or write a reply. The desk also has a diagram of where everyone is stuck. Someone who has solved the puzzle can offer to be a *helper*, and once they're accepted, they tick and answer too.

## Sending a first hint
You need Stet, and Node 22.15 or later. Start the server from this folder:

    stet run --watch

1. Wait until it prints "Open http://127.0.0.1:8081", and open that address.
2. Press "Create an account". Enter ann@example.com, the name Ann and the password a-long-password, and press "Join". No mail is sent from your own machine, so copy the code that the server prints under "Your code to join", and press "Join" again.
3. Press "Set a puzzle" and then "Start from a worked example". Press "Open to solvers" and then "Open it". You're now at Ann's desk.
4. In a private window, open the same address, and join as Bo with bo@example.com.
5. As Bo, press "Go to the hint desk". Write "Each door is flipped by its divisors", and press "Ask for a small hint".
6. Bo's request appears on Ann's desk. Press "Answer" to open his *file*, and tick "A door is flipped once for each divisor". The proposal moves on to the next insight. Press "Release this hint".
7. Bo's page now says "Ann sent a hint", and he reads "Does it matter what order they walk in?"

## What's proved
`stet prove` proves everything in this section, for every input. An insight is *within reach* if it isn't ticked and every insight before it is, however far back. A hint is *fair* if it's the weakest unused one of such an insight.

**Choosing a hint**
- If any hint is fair, one is proposed, and no fair hint is weaker. A tie goes to the insight that's higher in the setter's list.
- A solver's file has that proposal and every other fair hint, in the setter's words, and no others to choose from.
- Every released hint is fair for its solver, and has the words that the setter wrote for it. It counts as used just when it has been sent, so nobody gets a hint twice or before its weaker ones. A hint goes by its insight and its strength, so two hints with the same words can both be sent. A written reply can say anything.

**Asking and answering**
- A new request, a withdrawal, a release or a reply succeeds just when it's valid, and what's sent is saved as it was given. A release is refused if it names any version of the file but the current one.
- Nobody has two requests open, or asks from someone else's account, about their own puzzle or about one that isn't open.
- Only its solver can end a request without answering it, and solving a puzzle ends no request about another. A request is answered at most once, and the answer never changes.
- Only a puzzle's setter and its current helpers tick or answer, and each answer is saved with its sender.
- A tick changes just one insight for one solver. Neither an answer nor a change to a puzzle or its insights changes any ticks.
- The desk lists everyone who has asked, each with their own ticks, open request and number of hints.
- A shared hint's list has just the people waiting for whom it's fair, and who have no gentler hint within reach. Sending it answers just those on the list of whom that's still true, and whose request is still as it was listed. It counts them rightly, and changes nothing for anyone else. Nothing is sent if the list names anyone twice, or if the hint's words or title have changed.
- A request asks for mail to the setter and each current helper, and to nobody else. An answer asks for exactly one mail, to its solver.

**Puzzles and helpers**
- Only its setter changes a puzzle or its insights, though staff may close it. Once it has been opened, it's never deleted or made a draft, and a new insight never gets a removed one's id.
- Adding, changing, moving or removing an insight leaves the others' words and dependencies as they were.
- Nobody becomes a helper without having solved the puzzle, offered and been accepted by its setter, and neither the offer nor the acceptance can come while it's closed. Only the setter declines an offer or removes someone else. Each of those calls succeeds just when it's valid.
- A puzzle has at most five helpers at once. Nobody who has ever been one has a request open about it, or stops being solved.
- Nobody begins a puzzle, asks or offers to help once their count for the week has reached its limit.

**Secrets**
- The twelve queries about puzzles, which src/privacy.stet lists, give the same replies and refusals to anyone outside a puzzle's desk, whatever its insights, ticks and record of used hints are. They give away no waiting or declined offer to help, except to the setter and whoever made it. These two proofs leave out the solvers and the shared hint's list at a desk that the person does have, and the second also leaves out the offers about their own puzzles.
- A released hint, in the form that its solver is shown, is the same whichever insight it was for, apart from its words.
- A solver's file is shown just to the setter and the current helpers. A query or a mutation can open a saved request or answer only for its solver and that puzzle's desk.

The proofs stop at the values that the server's queries and mutations take and return, and say nothing of a call that panics, is too large or takes too long. They trust Stet's store, and trust sign-in to find the right user. They don't cover rows that another release or a migration saved, though the rules in src/state.stet are also checked on every change.

## What's only tested
Nothing in this section is proved. `stet test --scripts` runs the tests, some of which need Chromium and Python.

- **The whole page is only tested.** That includes the example above, what each screen shows, and that it sends the hint, the list and the version that were on screen. Both diagrams are measured in Chromium at 1280 and 390 px.
- **Stopping an answer once, when its request or its hints have changed, is only tested,** by generated runs of ticks, bad connections and changes from elsewhere. So is that a file's version changes just when its ticks or hints do.
- **The other secrets are only tested.** A solver can't detect a draft, another solver's progress, or that their hint went to anyone else. They're sent a hint in no other form than the proved one. No mutation gives away an insight or a tick, and nor do the lists that the proofs leave out. A helper's address is kept from solvers and other helpers. Scenes are played with and without each secret, and the replies are compared, though not how long they take.
- **Some of what the server saves and shows is only tested.** That's the new words of a reworded request or insight, the list and order of a solver's answers, the order of the queue and of a shared hint's list, people's names, who is shown as having solved a puzzle or as left out, and counting the past week's use.
- **The accounts, and queuing and sending the mail, are only tested.** That includes each person getting just one mail about a request.
- **That insights never go in a circle, and that only staff set someone else's name, are tested,** and are also checked on every change.
- **Races, lost replies, crashes and restarts are only tested.** Each race is run in about five to ten orders. The server is also compared with a plain model, over generated runs.
- **Size and speed are only tested.** The scripts in test/ give the built server the largest puzzle, a crowd of 250, and made-up lists that mustn't hold up anyone's save for two seconds.

## Where things are
NOTES.md has the rules that this page doesn't give. The server is in src/, and the page is in site/src/.
- src/progress.stet chooses the hint, from the map in src/insight_map.stet. src/choices.stet puts a file's hints in order and works out its version.
- src/state.stet has the tables and lists their rules. Those are in src/rules.stet, src/history_rules.stet and src/helper_rules.stet, and read the tables through src/readers.stet.
- src/access.stet says who may see and do what, and src/allowance.stet has the weekly limits.
- src/routes.stet lists the modules that the page calls. Solvers use src/asking.stet. The desk uses src/answering.stet, with its parts src/solver_file.stet and src/ticking.stet, and src/group_hint.stet to share a hint. src/helping.stet takes on helpers.
- site/src/app.stet lists the screens, site/src/stops.stet decides when an answer is stopped, and site/src/diagram_sizes.stet has the diagram's sizes.

The page uses Stet's look, data_table, sortable, zoomable, icons, dialog, toasts, tabs, tooltips, MultiSelect and relative_time, though the last only once a time is a minute old, since it can't say "just now". It leaves out tree_view, since an insight can depend on several others, and panes, since its two columns have to stack on a phone. It leaves out menus and shortcuts, since no screen has more than a few actions. Its short lists of people are cards and not data tables, since they have no columns to sort.

## Putting it online
Stet's pages are experimental, and `stet doc KNOWN.pages` lists their known bugs.

Anyone can join. Each account's use is limited, but the number of accounts isn't. So if strangers can reach the site, set `anyone_may_join` to false in share/joining.stet. Staff invite and disable members. Admins give roles, and can demote or disable each other.

Run `stet accept` whenever the saved types change. For a hosting service, run `stet release --verify --target x86_64-linux-gnu` and then `stet deploy docker`, which adds a Dockerfile and out/backup. Ship everything in out/, and give it these settings. `stet doc DEPLOY BACKUPS` has the rest.
- HOST=0.0.0.0 serves other machines, and PORT is 8080 by default. HOSTS lists the names that people call it by, separated by commas, such as notes.example.com or a router's nas.lan or nas.fritz.box. The server refuses any other, apart from an address or a local name such as localhost.
- STET_BEHIND_PROXY=https says that a proxy in front of it handles TLS. With no proxy, as on a local network, set it to `none`. Passwords and cookies then travel unencrypted.
- DATA is the folder that it saves in, which has to be on a disk that lasts. After the first start, set DATA_THERE=1, so that it won't start empty if that disk is missing. Back it up with `out/backup --from FOLDER --to NEW_FOLDER`, and never with cp.
- ADMIN_EMAIL and ADMIN_PASSWORD add an admin. Use an address that's yours, since its mail can reset the password. If no admin can sign in, a new address adds another.
- SMTP is the mail relay's HOST:PORT, and SMTP_LOGIN is user:password@HOST if it needs a login. MAIL_FROM is the sender's address, and SITE_URL is where a mail's links lead. The server starts without these, but nobody can join until they're set. To try it on your own machine, SMTP=log prints each mail instead.
