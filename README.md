# Just One Small Hint

A hint desk for a lunchroom puzzle group. A colleague sets a puzzle, and privately lists its insights, which depend on which, and three hints for each. A solver who is stuck says what they've worked out. The setter ticks the insights that this shows, and the app proposes the gentlest hint that gives away no later step. The setter releases it or writes a reply, and sees a diagram of where everyone is stuck. They can also release that hint to everyone waiting whom it fits, and who has no gentler one. Someone who has solved it can offer to help, and once the setter accepts, they can tick and answer at the same desk.

    stet run --watch    # serves it at http://127.0.0.1:8081, and needs Node 22.15 or later
    stet test           # runs the tests, some of which need Chromium
    stet prove          # proves the claims

Create an account with the code that `stet run` prints, and choose "Set a puzzle" and then "Start from a worked example". To be a solver too, join again in a private window.

Anyone can join, unless share/joining.stet says otherwise. Staff invite and disable members. Admins give roles, and can demote or disable each other. NOTES.md has the rules.

## What's proved
Of the code that chooses a hint, for any insights and any ticks:
- It never chooses one for an insight that's ticked, or for one with an unticked insight anywhere before it.
- It never repeats a used hint, or skips a weaker one for the same insight.
- It finds every insight that's within reach. If any of those has an unused hint, it proposes one, and none is weaker. A tie goes to the insight that's higher in the setter's list.

Below, a hint is *fair* for a solver if it meets the first two of those rules, and it *suits* them if it's fair and their own proposal is no weaker. A puzzle's *desk* is open to its setter and its current helpers.

Of the server's queries and mutations:
- A solver's file is shown just to the setter and the current helpers. It offers that proposal and every other fair hint, and nothing else. They come from that solver's saved ticks and used hints, and each has the title and the words that the setter wrote for it.
- The overview has everyone who has taken part, each with their own ticks, their open request about that puzzle, how many hints they've had, and whether they're helping. The order of the queue, and who is shown as having solved it, are only tested.
- A new request, a release or a reply is accepted just when it's valid, and is saved as it was given. That rewording a request saves the new words is only tested.
- A new request asks for mail to the setter and each current helper, and to nobody else. That each gets only one is only tested.
- Each answer, including a hint sent to everyone, asks for exactly one mail, to that solver and about that puzzle.
- Making, taking back, accepting or declining an offer to help succeeds just when it's valid, and so does removing a helper or stepping down. The setter's list has just the waiting offers and the current helpers.
- "Release to everyone waiting" lists just the people who are waiting about that puzzle and whom the hint suits, each with their request as it stands. Their order and names, who is said to be left out, and when the button is there are only tested.
- "Send it" answers just those on the list whose request is still open, word for word, and whom the hint still suits. Each gets that hint from that sender, nothing changes for anyone else, and the count is right. That the page sends the very list that it showed is only tested.
- Nobody gets a hint by "Send it" while they have a gentler one that's unused, for any insight within their reach.
- Nothing is sent to a list if it names anyone twice, if the hint has been reworded, or if its insight has been renamed or removed. Otherwise, a list of the puzzle's solvers is accepted if anyone on it can still get the hint.
- A solver is shown their open request, and can withdraw it. Saying that they've solved a puzzle ends only a request about that one.
- A tick changes just that insight, for just that solver.
- A file has a *version*, which is a hash of its ticks and its offers, and a tick's reply has the versions from just before and after it. A release that names any version but the current one is refused. That the version changes just when the ticks or the offers do, and that the page always names one, are only tested.
- Adding, changing, moving or removing an insight leaves the others' wording and dependencies as they were. A new one is saved as it was given, a moved one ends up where it was put, and a removed one is gone. That a change saves what the setter typed is only tested.

Of every change that the server can make:
- A released hint is fair for that solver. Its words are the ones that the setter wrote for that insight and that strength. A written reply can say anything.
- A hint counts as used just when it has been sent. No solver is sent a hint twice, a clue before its nudge, or a giveaway before both. A hint goes by its insight and strength, so a setter who gives two hints the same words can send those twice.
- Neither an answer nor a change to a puzzle or its insights changes anyone's ticks. A new insight in an opened puzzle never gets the id of a removed one.
- Nobody has two requests open. Nobody but its solver can end a request without answering it, and whoever has asked stays in the overview. A request is answered at most once, and the answer never changes.
- Nobody asks from someone else's account, about their own puzzle, or about one that isn't open.
- Only its setter changes a puzzle or its insights, except that staff may close it. Once opened, it's never deleted or made a draft.
- Only a puzzle's setter and its current helpers tick or answer, and each answer is saved with its sender. Showing that person's name is only tested.
- Nobody becomes a helper without having solved the puzzle, offered and been accepted by its setter, and neither the offer nor the acceptance can come while it's closed. Only the setter declines an offer or removes someone else. No puzzle has more than five helpers at once.
- Nobody who is or has been a puzzle's helper has a request open about it, or stops being solved.
- Nobody begins a puzzle, makes a request or offers to help once they've reached that week's limit. Counting the past week's is only tested.

Of secrets:
- The twelve queries about puzzles, which src/privacy.stet lists, give the same replies and refusals to anyone outside a puzzle's desk, whatever its insights, its ticks and its record of used hints are. A solver still sees the hints that they've been sent.
- Those queries give away no waiting or declined offer to help, except to the setter and whoever made it.
- Those two proofs leave out the lists at a desk that the person does have: its overview and who would get a hint, and for the second proof, the offers about a puzzle that they set. That these give away nothing more is only tested.
- The code that picks the puzzles that someone may see picks just the opened ones and their own drafts. That their first screen lists only those is only tested.
- A released hint, in the form that a solver is shown, is the same whichever insight it was for, apart from its words. That they're sent it in no other form is only tested.
- Insights, ticks, requests and answers are private rows, which queries and mutations can open through just three functions. A request or an answer opens only for its solver and that puzzle's desk. Insights and ticks open only for someone at the desk of one of their setter's puzzles.

The proofs stop at the values that the exports take and return, and say nothing of a call that panics, is too large or takes too long. They trust Stet's store, and sign-in to find the right user. The rules about changes don't cover rows that were saved by another release or a migration, though each is also checked on every change as it's made.

## What's only tested
- That a solver can't detect a draft, or another solver's request, hint or solving, that only the setter sees a helper's address, and that no mutation gives away an insight or a tick. Scenes are played with and without each secret, outsiders try every query and mutation, and the replies are compared. How long a reply takes isn't compared.
- That a solver can't tell that their hint went to anyone else. What they can read, and their mail apart from its date and id, are compared with those for a hint that went to them alone.
- That a solver's page and their file show the answers that they were sent, all of them and in order.
- That insights never go in a circle, and that people change only their own name and mail setting, apart from staff naming someone they invite. These are also checked on every change.
- That the server agrees with a plain model over generated runs of requests, ticks, answers, edits, offers to help and crashes.
- That an answer is stopped once, and just when it should be. The page is played through generated runs of its own ticks, on slow and broken lines, and changes from elsewhere.
- That both diagrams can be read, and each box scrolled into view. They're measured in Chromium at 1280 and 390 px, for the extreme puzzles and some generated ones. The size of a name is worked out from its box's scale.
- That no made-up list for a shared hint holds up someone else's save for two seconds. The built server is timed behind eight that fill a whole call.
- That the other valid calls succeed, and what happens with stale screens, races, lost replies, crashes and restarts. Each race is run in only about five to ten orders.
- Queuing and sending the mail, the accounts, and all of the page, including the diagram, that it shows the hints that it's sent and the insight that each was for, that a helper's desk has none of the setter's controls, that it marks each hint with its own strength, that it saves just the dependencies that it shows, and that it asks before "I've solved it" withdraws a request.

## Where things are
- src/progress.stet chooses the hint, from the map in src/insight_map.stet.
- src/state.stet has the tables and lists their rules, which are in src/rules.stet, src/history_rules.stet and src/helper_rules.stet. src/group_release.stet helps to prove them of a change that answers several people. src/access.stet says who may see and do what.
- src/allowance.stet has the limits on what one account adds in a week.
- src/routes.stet lists the files that the page calls, such as src/asking.stet for solvers, src/answering.stet for the desk, src/group_hint.stet for sending one hint to everyone, and src/helping.stet for taking on helpers.
- site/src/app.stet lists the screens, and site/src/stops.stet decides when an answer is stopped.

The page uses Stet's look, data_table, sortable, zoomable, icons, dialog, toasts, tabs, tooltips, MultiSelect and relative_time, though the last only once a time is a minute old, since it can't say "just now". It leaves out tree_view, since an insight can depend on several others and a tree can't show that. The offers to help, the helpers and those who will get a hint are short lists of cards, like the queue, and not data tables, since they have no columns to sort. It also leaves out panes, since its two columns have to stack on a phone, and menus and shortcuts, since no screen has more than a few actions.

## Putting it online
Stet's pages are experimental, and `stet doc KNOWN.pages` lists their known bugs.

Each account's use is limited, but the number of accounts isn't. So if strangers can reach the site, set `anyone_may_join` to false in share/joining.stet.

Run `stet accept` whenever the saved types change. For a hosting service, run `stet release --verify --target x86_64-linux-gnu` and then `stet deploy docker`, which adds a Dockerfile and out/backup. Ship everything in out/, and give it these settings. `stet doc DEPLOY BACKUPS` has the rest.
- HOST=0.0.0.0 serves other machines, and PORT is 8080 by default. HOSTS lists the names that people call it by, separated by commas, such as notes.example.com or a router's nas.lan or nas.fritz.box. The server refuses any other, apart from an address or a local name such as localhost.
- STET_BEHIND_PROXY=https says that a proxy in front of it handles TLS. With no proxy, as on a local network, set it to `none`. Passwords and cookies then travel unencrypted.
- DATA is the folder that it saves in, which has to be on a disk that lasts. After the first start, set DATA_THERE=1, so that it won't start empty if that disk is missing. Back it up with `out/backup --from FOLDER --to NEW_FOLDER`, and never with cp.
- ADMIN_EMAIL and ADMIN_PASSWORD add an admin. Use an address that's yours, since its mail can reset the password. If no admin can sign in, a new address adds another.
- SMTP is the mail relay's HOST:PORT, and SMTP_LOGIN is user:password@HOST if it needs a login. MAIL_FROM is the sender's address, and SITE_URL is where a mail's links lead. The server starts without these, but nobody can join until they're set. To try it on your own machine, SMTP=log prints each mail instead.
