# Notes

## Open questions
None.

## Rules that always hold
Anyone with an account may set a puzzle. They're its *setter*, and everyone else is one of its *solvers*. A solver whose offer to help the setter has accepted is a *helper*, until they step down or are removed. Staff and admins look after accounts, and see no more of a puzzle than any other solver. A visitor sees only the sign-in form.

Who sees what:
- Only its setter sees a draft.
- Only its setter and its current helpers see a puzzle's desk: its insights, its unreleased hints, the ticks, every request about it, and where everyone is stuck. Closing the puzzle makes none of that public.
- Any other solver sees their own requests and what was sent back, and nothing of anyone else's.
- A solver can't tell, from their page or their mail, that anyone else was sent the same hint.
- Only the setter and whoever made it see an offer to help. Only staff see people's addresses, except that a setter sees those of the people who offer or help.

Who does what:
- Only its setter changes a puzzle or its insights, though staff may close it.
- Nobody asks, or says that they've solved a puzzle, for someone else's account.
- Nobody asks about their own puzzle, or about one that isn't open.
- Only its setter and its current helpers tick insights, release hints and write replies.

Helpers:
- Nobody becomes a helper without both offering and being accepted by the setter.
- Only someone who has marked a puzzle solved can offer, and no offer is made or accepted unless the puzzle is open.
- Only the setter declines an offer or removes someone else.
- A puzzle has at most five helpers at once.
- Nobody who is or has been a puzzle's helper ever has a request open about it. They stay solved for good.

Hints and requests, whoever answers:
- Every insight has three hints, and none depends on itself, however indirectly.
- Saving an insight saves just the dependencies that its form shows. One that's removed while the form is open drops out, though the server refuses any call that names it.
- A hint is never proposed or released for an insight that the solver already has.
- A hint is never proposed or released for an insight whose earlier insights the solver lacks. That means all of them, however far back.
- Nobody gets the same hint twice, or a stronger hint before that insight's weaker ones.
- Those rules about fair hints win over the "everyone" in "Release to everyone waiting".
- A hint sent to everyone never reaches someone who has a gentler one within reach.
- Every hint is shown with its own strength.
- A hint is only used up by being sent, so a reply uses up none.
- An answer changes no ticks, even if it's an insight's strongest hint. Nor does editing, closing or reopening the puzzle.
- A new insight inherits no tick or used hint from one that was removed.
- Nobody has more than one request open, across all the puzzles. Someone who is waiting on one has to withdraw that request to ask about another.
- A request stays open until its solver withdraws it or it's answered.
- A solver's page never gives up a request that it shows as waiting unless they choose to withdraw it.
- Whoever has asked about a puzzle stays on its setter's desk.
- "Release to everyone waiting" never answers a request that its sender wasn't shown, just as it was written.
- If someone else changes a request, its solver's ticks or its hints on offer while it's on screen, no hint goes at the first press. "Release to everyone waiting" needs no such stop, since its list shows the hint and the requests to confirm.
- A made-up list for a shared hint can't stop others from using the site, or keep anyone's save waiting for more than two seconds.
- A request is answered only once, and what was sent never changes.
- Every answer names whoever sent it. Those that were saved before there were helpers are the setter's.
- Every answer, whether it's a hint or a written reply, is mailed to a solver who has mail on.
- A puzzle that has been opened is never deleted, and never becomes a draft again.

## Other rules that a user would notice
- Anyone can join, and two people may have the same name.
- Nobody can begin a puzzle while they have 20 that were begun or first opened in the past week, or make more than 150 requests and offers to help in a week, counting withdrawn ones. Those limits are for each account.
- The worked example can be opened as it is, though anyone can copy it and read its hints. The page says so where it offers the example.
- A puzzle has up to 30 insights, and needs at least one from the time that it's opened. Several puzzles can be open at once.
- The setter can change the wording and the insights at any time. An insight can't be removed while another depends on it, or be listed above one that it depends on.
- Ticks carry over from one request to the next. Each solver has one set, which the setter or a helper can change at any time, for anyone who has asked about the puzzle or said that they've solved it.
- Ticking an insight doesn't tick the ones before it. So if a solver leaps ahead, the hints go back to fill the gap.
- When several insights are within reach, the weakest hint of them all is proposed, and in a tie, the one that's higher in the setter's list. Whoever answers may instead pick the weakest unused hint of another insight that's within reach.
- A reworded hint isn't a new one. So if the setter swaps a nudge that has been sent with its clue, that solver is offered the same words again, and never the new nudge.
- A solver sees how strong a hint is, but not which insight it's for. Their file on the desk has that insight's current title, or "a removed insight".
- An answer goes by its sender's current name, even on that person's own screen.
- A solver can reword or withdraw an open request. Rewording keeps its place in the queue. If a request is reworded or replaced while someone at the desk has it on screen, their next answer is stopped once, so that they read it. That's so even if they were saving a tick at the time.
- If the ticks or the hints on offer are changed from elsewhere, even the same person's other tab, the next "Release this hint" or "Release this instead" is stopped once, and they're told why. That includes a change to an offer's words, its title or its place among the offers. Ticks made in that tab don't cause this stop, unless the page had to say that one may or may not have been saved. It doesn't hold up a written reply.
- One stop covers all that has changed so far, for every button. A change that's undone before the screen has shown it stops nothing.
- When two people answer one request, the first answer stands. The second person is told that it's no longer waiting, and nothing of theirs is sent or used up.
- "Release to everyone waiting" is beside the proposed hint, and no other, whenever someone else is waiting about that puzzle, open or closed. It first shows the hint and who will get it, in the queue's order, with what each wrote. That's everyone waiting whom it's fair for, unless their own proposal is weaker. One that's equally strong leaves nobody out. Whoever is left out is named under the list, and keeps waiting.
- That list stays as it is until "Send it" or "Cancel". Cancel and Escape change nothing. Each person gets an ordinary answer to their own request, with the usual mail.
- Someone is left out if their request no longer waits as it was listed, the hint has stopped being fair for them, or they've come to have a weaker proposal. The rest still get it, and whoever wasn't listed keeps waiting. Nothing is sent if the hint has been reworded, or its insight renamed or removed.
- A list of over 20 MB, which is some 2,300 of the longest requests, is too large to send. One that names anyone twice is refused, and nothing is sent.
- The sender then returns to the desk, and reads how many people got it, or that nothing was sent.
- "I've solved it" is taken on trust, and only shows on the desk. It withdraws any request about that puzzle, and asking again takes it back.
- If the page shows such a request, or is still sending one, that button first asks "Withdraw your request?". The question starts on "Keep waiting", which changes nothing, and nor does Escape.
- The diagram has everyone who has asked or has said that they've solved it. They're at each insight within their reach, or at the finish if they've solved it or shown every insight.
- In both of the desk's diagrams, titles and names are 11 px or more without zooming, in any window of 390 px or wider. Boxes that don't fit side by side wrap onto further rows, so a diagram grows downward and the page never scrolls sideways. The one beside the insights stays in view as they scroll, unless it's taller than the window.
- A request that's waiting when its puzzle closes can still be answered or withdrawn.
- The setter can publish an answer when they close a puzzle. Only they can reopen it, which takes that answer down.
- Staff can close a puzzle, but can't take it down. If its setter has been disabled, it takes requests until they close it. Only its helpers can answer those, and each holds its solver's one place until it's answered or withdrawn.
- The setter and the current helpers are mailed about each request, the setter about each offer to help, and the solver about each answer, unless they've turned mail off. An answer's subject is "Your request has been answered". The mail has a link, and none of what was said.
- "Offer to help" first warns that the setter will see their address, and that once accepted they'll be named to solvers and can never ask about that puzzle again.
- An offer doesn't use their one open request. They can take it back while it waits, and so does "I spoke too soon" or asking about that puzzle.
- A declined person's page says so. They may offer again, and so may someone who has stopped helping.
- Accepting a sixth helper is refused, and that offer keeps waiting. An offer also keeps waiting while its puzzle is closed, when it can still be declined or taken back.
- Helpers carry on if the puzzle is closed or its setter is disabled.
- A helper who is disabled is still named, and keeps their place until they're removed. A disabled person's offer can still be accepted.
- A helper's first screen counts the requests that are waiting, and leads to the desk. That has no controls for the puzzle, its insights or other helpers. A helper who is staff closes a puzzle from its own page, as other staff do.
- The table gives a helper's status as "Helping", and the diagram has them at the finish.
- A solver's page says "Only you, ann and anyone helping can see these", and names the current helpers under that, as in "Helpers: di". While there are any, "Waiting for ann" reads "Waiting for an answer", there and on the first screen.
- The setter can remove a helper, and a helper can step down, at any time. Both ask first. The helper loses the desk at once, even in an open tab, and their ticks and answers stay.
- Escape asks before it closes a dialog that has been typed in. Cancel doesn't ask.
- For its first minute, the time of a request or an answer reads "just now".
- "Everyone so far" shows all four figures for each solver without scrolling sideways. On a phone, each solver is a card.
