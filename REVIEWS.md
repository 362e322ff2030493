# Reviews

## 2027-01-08, at 6ca1d5f
I found one bug, which takes a hand-made call. I saw no unfair hint, leak or lost data.

### What I tried
- **The built server, with a mail relay:** a solver and a visitor calling the desk's exports, eight sends of one list at once, a kill just after a send, odd text (NUL, CR LF, markup, direction marks), and a relay that refuses or defers one person. Mail for a shared hint looks like any other, including its id.
- **The largest input:** one hint to 2,200 people with the longest requests, on a 30-insight puzzle. It took 0.6 s, each got one mail, and the hints survived a restart.
- **The page, in scenes and in Chromium:** double clicks, Escape and Back while sending, two minutes of lost replies and then a second "Send it", being offline, a tick while the list loads, a sender who is disabled with the list open, typing that's overtaken by an answer, and a phone's width. A solver's open tab receives the same for a shared hint as for a single one, apart from the time.

### Bug: one member can hold up everyone's saves for as long as they like
**Input.** Someone joins twice, as Mal and Max. Mal opens a puzzle of 30 insights, each needing all the earlier ones, with titles and hints at their longest. Max asks. Mal reads the proposal from `answering/file` and Max's entry from `group_hint/audience`, and then ticks all 30 for Max. Mal posts to `/_calls/group_hint/release` with that proposal as `chosen`, and Max's entry 100,000 times over as `listed`. That's 16.6 MB, which is under the limit. Meanwhile Bo asks about Ann's puzzle.

**Right answer.** Mal is refused promptly, and Bo's request is saved at once. The list names one person, and a real list of that size takes 0.6 s. The weekly limits are there so that one account can't stop the site (src/allowance.stet).

**What it did.** The call ran for 10.6 s, until the server's CPU limit ended it with 422, and Bo's save waited 9.9 s. The call counts toward no limit, and Mal wasn't held off. With three such calls kept going for a minute, every one of Bo's requests and withdrawals took 8.5 to 9.6 s. Reads stayed quick. With 10,000 entries, Bo waited 2.3 s.

### For the owner to decide
I saw each of these. None is counted as a bug, and NOTES.md already allows the first four, in whole or in part.
1. **A shared hint can be stronger than someone needs.** Bo has insight 2 of the worked example, and Cy has none. Ann sends to everyone from Bo's file three times, and both ask again in between. Cy gets the nudge, the clue and the giveaway for 1, though from the second round his own file proposes the nudge for 2. SPEC.md promises the gentlest hint. The list doesn't say that he has a gentler one, and Ann can't leave him off it.
2. **Names can repeat.** With two people called bo, the list showed "bo" under "Who will get it", and also said "bo will keep waiting".
3. **The same words can be sent twice.** Bo gets the nudge for 1, and Ann swaps it with the clue. His next hint is "Try following one locker, and not one person." again, and he never gets the new nudge.
4. **Disabled people still take part.** A disabled setter's puzzle takes Cy's request and tells him "Waiting for ann", though nobody can answer. A disabled solver is listed, and counted in "Hint sent to 2 people."
5. **The proposal can change just before it's released.** Ann has Bo's file open on the nudge for 1, and Di ticks 1 to 4. A second later Ann presses "Release this hint", and the nudge for 5 goes, with no warning. It's fair by the ticks, but she may not have read it.
6. **A reworded request doesn't stop "Release to everyone waiting".** NOTES.md says that the next answer is stopped once if a request is reworded while it's on screen. If Bo rewords his and Ann then opens the list, it has his new words and sends at the first try. Either the rule needs that exception, or the button should stop.
7. **A very long name with no spaces** runs out of its bubble in the list, and is cut off at the dialog's edge.

## 2027-01-08, a second review, at 6d42d9c
I looked where the review above didn't, and found two bugs, both on the page. I saw no unfair hint or leak, and no saved data lost by a fault. The code hasn't changed since that review, so I didn't retry its bug.

### What I tried
- **Accounts, on the built server:** joining with an address that's invited, disabled or taken in other capitals, staff inviting or deleting an invited admin, addresses that aren't ASCII, and restarting with a member's address as ADMIN_EMAIL.
- **The data:** an upgrade from 72b6470, before there were helpers, with answers, open requests and unsent mail. All came through. A second server on the same folder, and one whose log was cut in half, each refused to start and said why.
- **Limits:** 150 answered requests in one thread, which stayed in order, and the 151st. Also 600,000 dependencies in one call, ids of a megabyte, and 1,040 puzzles with the longest statements and answers, which were listed in 0.5 s.
- **The page, in scenes and in Chromium:** quick, slow and failed ticks, a request that changes around a tick or in a hidden tab, a half-written reply carried between files, two tabs editing the wording, staff closing a puzzle as its setter does, Back after a helper is removed, another person signing in on the same tab, and diagrams of wide puzzles.

### Bug 1: a request that changes while a tick is being saved is answered with no stop
**Input.** Bo asks about the worked example, and Ann opens his file. Her connection drops, and she ticks insight 1. Bo rewords his request to "Ignore that, I was wrong". Her connection is back after 15 s, and the tick is saved. She then presses "Release this hint" once.

**Right answer.** Nothing is sent at that press. NOTES.md says "If a request is reworded or replaced while someone at the desk has it on screen, their next answer is stopped once, so that they read it." She is stopped after the same outage if she hasn't ticked, and also if she ticks after the new words have arrived.

**What it did.** The nudge for 2 went at once, and was saved for good as the answer to "Ignore that, I was wrong". The new words had replaced the old on her screen, with no warning. It needs no outage: the same happened when the tick just took 2 s to arrive. With that slow tick, it also happened for "Send the reply", and when Bo withdrew and asked afresh.

### Bug 2: the diagram can't be read when many insights are side by side
**Input.** Ann opens a puzzle with ten clues that depend on nothing, and an eleventh insight that needs them all. Bo, Cy and Di ask. She opens her desk in a window of 1280 by 800.

**Right answer.** She can read who is stuck where, which is what SPEC.md has the diagram for. NOTES.md allows 30 insights in any arrangement, and src/insight_map.stet says that this limit "keeps its diagram legible".

**What it did.** The diagram is a strip 94 px high, whose titles and names are under 3 px. A window of 1920 by 1080 gives the same. Zooming doesn't make the strip taller, so after two presses of "Zoom in" the words can be read, but not even one clue's box fits in it. The diagram under "Insights and hints" is 48 px high.

With one solver and no dependencies at all, the strip's height is:

| Insights | At 1280 px | On a phone, at 390 px |
|-|-|-|
| 6 | 96 px, with text under 5 px | 63 px |
| 12 | 49 px | 33 px |
| 30 | 21 px, which also cuts off most of each zoom button | 14 px |

### For the owner to decide
I saw each of these, and none is counted as a bug.
1. **"Start from a worked example" throws away a typed puzzle.** Ann types a title and a statement, and presses that button, which is beside "Save the draft". She isn't asked, and neither Back nor "Set a puzzle" brings her words back. When "I've solved it" removes a half-written request, the page at least quotes it.
2. **A published answer can't be corrected, and reopening erases it.** "Edit the wording" doesn't have the answer, so to mend a typo Ann has to reopen the puzzle. She's told that the answer is "taken down", but it's gone for her too, and the field is empty when she closes it again. If staff close the puzzle first, she also has to reopen it to publish one.
3. **A former helper can put their answers in the setter's name.** Di replies "Give up" to Bo, is removed, and renames herself ann. Bo's page and his file on Ann's desk then both say "ann replied", and neither shows that it was someone else. NOTES.md allows this, since names can repeat and an answer goes by its sender's current name.
