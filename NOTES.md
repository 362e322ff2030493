# Notes

## Open questions
There are none.

## Rules that always hold
Anyone with an account may set a puzzle. They're its *setter*, and everyone else is one of its *solvers*. Staff and admins look after accounts, and see no more of a puzzle than any other solver. A visitor sees only the sign-in form.

Who sees what:
- Only its setter sees a draft.
- Only its setter sees a puzzle's insights, its unreleased hints, the ticks, and where everyone is stuck. Closing the puzzle makes none of that public.
- A solver sees their own requests and what was sent back, and nothing of anyone else's.

Who does what:
- Only its setter changes a puzzle or its insights, though staff may close it.
- Nobody asks, or says that they've solved a puzzle, for someone else's account.
- Nobody asks about their own puzzle, or about one that isn't open.
- Only its setter ticks insights, releases hints and writes replies.

Hints and requests:
- Every insight has three hints, and none depends on itself, however indirectly.
- Saving an insight saves just the dependencies that its form shows. One that's removed while the form is open drops out, though the server refuses any call that names it.
- A hint is never proposed or released for an insight that the solver already has.
- A hint is never proposed or released for an insight whose earlier insights the solver lacks. That means all of them, however far back.
- Nobody gets the same hint twice, or a stronger hint before that insight's weaker ones.
- Every hint is shown with its own strength.
- A hint is only used up by being sent, so a reply uses up none.
- An answer changes no ticks, even if it's an insight's strongest hint. Nor does editing, closing or reopening the puzzle.
- A new insight inherits no tick or used hint from one that was removed.
- Nobody has more than one request open, across all the puzzles. Someone who is waiting on one has to withdraw that request to ask about another.
- A request stays open until its solver withdraws it or the setter answers it.
- A solver's page never gives up a request that it shows as waiting unless they choose to withdraw it.
- Whoever has asked about a puzzle stays on its setter's desk.
- A request is answered only once, and what was sent never changes.
- Every answer, whether it's a hint or a written reply, is mailed to a solver who has mail on.
- A puzzle that has been opened is never deleted, and never becomes a draft again.

## Other rules that a user would notice
- Anyone can join, and two people may have the same name. Only staff see their addresses.
- Nobody can begin a puzzle while they have 20 that were begun or first opened in the past week, or make more than 150 requests in a week, counting withdrawn ones. Those limits are for each account.
- The worked example can be opened as it is, though anyone can copy it and read its hints. The page says so where it offers the example.
- A puzzle has up to 30 insights, and needs at least one from the time that it's opened. Several puzzles can be open at once.
- The setter can change the wording and the insights at any time. An insight can't be removed while another depends on it, or be listed above one that it depends on.
- Ticks carry over from one request to the next. The setter can change them at any time, for anyone who has asked about the puzzle or said that they've solved it.
- Ticking an insight doesn't tick the ones before it. So if a solver leaps ahead, the hints go back to fill the gap.
- When several insights are within reach, the weakest hint of them all is proposed, and in a tie, the one that's higher in the setter's list. The setter may instead pick the weakest unused hint of another insight that's within reach.
- A reworded hint isn't a new one. So if the setter swaps a nudge that has been sent with its clue, that solver is offered the same words again, and never the new nudge.
- A solver sees how strong a hint is, but not which insight it's for.
- A solver can reword or withdraw an open request. Rewording keeps its place in the queue. If a request is reworded or replaced while the setter has it on screen, their next answer is stopped once, so that they read it.
- "I've solved it" is taken on trust, and only the setter sees it. It withdraws any request about that puzzle, and asking again takes it back.
- If the page shows such a request, or is still sending one, that button first asks "Withdraw your request?". The question starts on "Keep waiting", which changes nothing, and nor does Escape.
- The diagram has everyone who has asked or has said that they've solved it. They're at each insight within their reach, or at the finish if they've solved it or shown every insight.
- A request that's waiting when its puzzle closes can still be answered or withdrawn.
- The setter can publish an answer when they close a puzzle. Only they can reopen it, which takes that answer down.
- Staff can close a puzzle, but can't take it down. If its setter has been disabled, it takes requests until they close it. Nobody can answer those, and each holds its solver's one place until they withdraw it.
- The setter is mailed about each request, and the solver about each answer, unless they've turned that off. The mail has a link, and none of what was said.
- Escape asks before it closes a dialog that has been typed in. Cancel doesn't ask.
- For its first minute, the time of a request or an answer reads "just now".
- "Everyone so far" shows all four figures for each solver without scrolling sideways. On a phone, each solver is a card.
