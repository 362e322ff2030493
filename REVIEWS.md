# Reviews

## 2027-01-08, at 6ca1d5f
I found one bug, which takes a hand-made call. I saw no unfair hint, leak or lost data.

### What I tried
- **The built server, with a mail relay:** a solver and a visitor calling the desk's exports, eight sends of one list at once, a kill just after a send, odd text (NUL, CR LF, markup, direction marks), and a relay that refuses or defers one person. Mail for a shared hint looks like any other, including its id.
- **The largest input:** one hint to 2,200 people with the longest requests, on a 30-insight puzzle. It took 0.6 s, each got one mail, and the hints survived a restart.
- **The page, in scenes and in Chromium:** double clicks, Escape and Back while sending, two minutes of lost replies and then a second "Send it", being offline, a tick while the list loads, a sender who is disabled with the list open, typing that's overtaken by an answer, and a phone's width. A solver's open tab receives the same for a shared hint as for a single one, apart from the time.

### Bug: one member can hold up everyone's saves for as long as they like
**Input.** Someone joins twice, as Mal and Max. Mal opens a puzzle of 30 insights, each needing all the earlier ones, with titles and hints at their longest. Max asks. Mal reads the proposal from `answering/file` and Max's entry from `group_hint/audience`, and then ticks all 30 for Max. Mal posts to `/_calls/group_hint/release` with that proposal as `chosen`, and Max's entry 100,000 times over as `listed`. That's 16.6 MB, which is under the limit. Meanwhile Bo asks about Ann's puzzle.

**Right answer.** Mal is refused promptly, and Bo's request is saved at once. The list names one person, and a real list of that size takes 0.6 s. The weekly limits are there so that one account can't stop the site (src/allowance.stet).

**What it did.** The call ran for 10.6 s, until the server's CPU limit ended it with 422, and Bo's save waited 9.9 s. The call counts toward no limit, and Mal wasn't held off. With three such calls kept going for a minute, every one of Bo's requests and withdrawals took 8.5 to 9.6 s. Reads stayed quick. With 10,000 entries, Bo waited 2.3 s.

### For the owner to decide
I saw each of these. None is counted as a bug, and NOTES.md already allows the first four, in whole or in part.
1. **A shared hint can be stronger than someone needs.** Bo has insight 2 of the worked example, and Cy has none. Ann sends to everyone from Bo's file three times, and both ask again in between. Cy gets the nudge, the clue and the giveaway for 1, though from the second round his own file proposes the nudge for 2. SPEC.md promises the gentlest hint. The list doesn't say that he has a gentler one, and Ann can't leave him off it.
2. **Names can repeat.** With two people called bo, the list showed "bo" under "Who will get it", and also said "bo will keep waiting".
3. **The same words can be sent twice.** Bo gets the nudge for 1, and Ann swaps it with the clue. His next hint is "Try following one locker, and not one person." again, and he never gets the new nudge.
4. **Disabled people still take part.** A disabled setter's puzzle takes Cy's request and tells him "Waiting for ann", though nobody can answer. A disabled solver is listed, and counted in "Hint sent to 2 people."
5. **The proposal can change just before it's released.** Ann has Bo's file open on the nudge for 1, and Di ticks 1 to 4. A second later Ann presses "Release this hint", and the nudge for 5 goes, with no warning. It's fair by the ticks, but she may not have read it.
6. **A reworded request doesn't stop "Release to everyone waiting".** NOTES.md says that the next answer is stopped once if a request is reworded while it's on screen. If Bo rewords his and Ann then opens the list, it has his new words and sends at the first try. Either the rule needs that exception, or the button should stop.
7. **A very long name with no spaces** runs out of its bubble in the list, and is cut off at the dialog's edge.
