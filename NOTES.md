# Notes

## Open questions
None.

## Rules that always hold
Anyone with an account may set a puzzle. They're its *setter*, and everyone else is one of its *solvers*. A solver whose offer to help the setter has accepted is a *helper*, until they step down or are removed.

Who sees and does what:
- A visitor sees only the sign-in form. Staff and admins see no more of a puzzle than any other solver, and only its setter sees a draft.
- Only its setter and its current helpers see a puzzle's *desk*, with its insights, unreleased hints, ticks, requests and diagram, even once it has closed. Only they tick and answer.
- Any other solver sees their own requests and what was sent back, and nothing of anyone else's. Neither their page nor their mail shows that anyone else was sent the same hint.
- Only the setter and whoever made it see an offer to help. Only staff see people's addresses, except that a setter sees those of the people who offer or help.
- Only its setter changes a puzzle or its insights, though staff may close it. Once opened, it's never deleted or made a draft.
- Nobody asks, or says that they've solved a puzzle, for someone else's account. Nobody asks about their own puzzle, or about one that isn't open.

Helpers:
- Nobody becomes a helper without marking the puzzle solved, and then both offering and being accepted by the setter while it's open. Only the setter declines an offer or removes someone else, and a puzzle has at most five helpers at once.
- Whoever is or has been a puzzle's helper stays solved for good, and never has a request open about it.

Hints:
- Every insight has three hints, each shown with its own strength, and no insight depends on itself, however indirectly.
- Saving an insight saves just the dependencies that its form shows. One that's removed while the form is open drops out, though the server refuses any call that names it.
- A hint is proposed or released only if it's *fair*: the solver lacks its insight, has every earlier one however far back, and has had that insight's weaker hints but not this one. A hint is only used up by being sent.
- Neither an answer nor editing, closing or reopening a puzzle changes any ticks. A new insight inherits no tick or used hint from a removed one.
- A *shared hint*, sent by "Release to everyone waiting", goes to just those who were on its sender's list, whose request still waits as it was listed, for whom it's still fair, and who have no gentler hint within reach. Everyone else keeps waiting. Nobody gets it if it has been reworded, its insight has been renamed or removed, or the list names anyone twice.
- A made-up list for a shared hint can't stop others from using the site, or keep anyone's save waiting for more than two seconds.

Requests and answers:
- Nobody has more than one request open, across all the puzzles. It stays open until it's answered or its solver chooses to withdraw it, and whoever has asked stays on the desk.
- A request is answered only once, and what was sent never changes. Every answer names its sender, who is the setter if it was saved before there were helpers.
- If what an answer rests on is changed from elsewhere while the request is on screen, even from the same person's other tab, the next press is *stopped* once and they're told why. A reworded or replaced request stops a hint or a reply. A change to the ticks, or to the words, titles or order of the hints to choose from, stops only a hint. One stop covers all that has changed so far, for every button. The tab's own ticks cause none, unless the page had to say that one may or may not have been saved, and nor does a change that's undone before the screen has shown it. A shared hint needs no stop, since its sender confirms a list, and a release that's made by hand may leave out the file's version.
- The solver is mailed about every answer, the setter and the current helpers about each request, and the setter about each offer to help, unless they've turned mail off. A mail has a link, and none of what was said. An answer's subject is "Your request has been answered".

## Other rules that a user would notice
Puzzles:
- Nobody can begin a puzzle while they have 20 that were begun or first opened in the past week, or make more than 150 requests and offers to help in a week, counting withdrawn ones.
- A puzzle has up to 30 insights, and needs at least one from the time that it's opened. Several puzzles can be open at once.
- The worked example can be opened as it is, though anyone can copy it and read its hints. The page says so beside its button.
- The setter can change the wording and the insights at any time. An insight can't be removed while another depends on it, or be listed above one that it depends on.
- The setter can publish an answer when they close a puzzle. Only they can reopen it, which takes that answer down. A request that's waiting when it closes can still be answered or withdrawn.
- If its setter is disabled, a puzzle takes requests until staff close it, and only its helpers can answer them.

Asking and answering:
- A solver can reword an open request, which keeps its place in the queue.
- "I've solved it" is taken on trust, only shows on the desk, and is taken back by asking again. It withdraws any request about that puzzle. If the page shows one or is still sending one, it first asks "Withdraw your request?", starting on "Keep waiting".
- Each solver has one set of ticks, which carries over between requests. The desk can change it at any time, for anyone who has asked or said that they've solved it. Ticking an insight doesn't tick the ones before it, so the hints go back to fill a gap.
- In place of the proposal, whoever answers may pick the weakest unused hint of another insight that's within reach.
- A reworded hint isn't a new one. So if the setter swaps a nudge that has been sent with its clue, that solver gets the same words again, and never the new nudge.
- A solver sees how strong a hint is, but not which insight it's for. Their file on the desk has that insight's current title, or "a removed insight".
- Two people may have the same name. An answer goes by its sender's current name, even on that person's own screen.
- When two people answer one request, the second is told that it's no longer waiting, and nothing of theirs is sent or used up.
- "Release to everyone waiting" is beside the proposal, and no other hint, whenever someone else is waiting about that puzzle, open or closed. It first shows the hint and who will get it, in the queue's order and with what each wrote, and names whoever is left out. That list stays as it is until it's sent or canceled. After "Send it", the sender returns to the desk and reads how many got it, or that nothing was sent. A list of over 20 MB, which is some 2,300 of the longest requests, is too large to send.

Helping:
- "Offer to help" first warns that the setter will see their address, and that once accepted they'll be named to solvers and can never ask about that puzzle again.
- An offer doesn't use their one open request. While it waits, it can be declined or taken back, even while the puzzle is closed. "I spoke too soon" takes it back, and so does asking about that puzzle. A declined person's page says so, and they may offer again, as may a former helper. An offer that would make a sixth helper keeps waiting.
- Helpers carry on if the puzzle is closed or its setter is disabled. A disabled helper is still named and keeps their place, and a disabled person's offer can still be accepted.
- A helper's first screen counts the requests that are waiting, and leads to the desk. That has no controls for the puzzle, its insights or other helpers, even for staff, and its table says that they're "Helping".
- A solver's page says "Only you, ann and anyone helping can see these", and names the current helpers, as in "Helpers: di". While there are any, "Waiting for ann" reads "Waiting for an answer", there and on the first screen.
- The setter can remove a helper, and a helper can step down, at any time. Both ask first. The helper loses the desk at once, even in an open tab, and their ticks and answers stay.

The page:
- The diagram has everyone who has asked or has said that they've solved it. They're at each insight within their reach, or at the finish if they've solved it or shown every insight.
- In both of the desk's diagrams, titles and names are 11 px or more without zooming, in any window of 390 px or wider. Boxes wrap onto further rows, so the page never scrolls sideways, and a very tall box is read by scrolling. The diagram beside the insights stays in view as they scroll, unless it's taller than the window.
- "Everyone so far" shows all four figures for each solver without scrolling sideways. On a phone, each solver is a card.
- Escape asks before it closes a dialog that has been typed in. Cancel doesn't ask.
- For its first minute, the time of a request or an answer reads "just now".
