# Reviews

## 2027-01-08, at aa80ea0
I found two bugs, both in names. I found none in settling, trading, marks or secrecy.

### Bugs
**1. A team can take a name that looks just like another's, or one that can't be seen.**
- Input: Ann's team is `anns`. On the League screen, Bo renames his to `anns` followed by U+2800, the blank Braille pattern, which is often pasted for an invisible name. Cy renames his to U+2800 alone. Ann and Bo each send Cy an offer, and all three win a claim.
- Right answer: both names are refused. NOTES.md says that team names which only differ in spacing or invisible characters count as the same, and that a name can't be all invisible.
- What happened: both were saved. Cy's Trades screen has two cards headed "From anns", and neither names its manager, so Bo's offer passes for Ann's. Results lists both Ann's win and Bo's as "To anns", and Cy's as just "To".

**2. A manager's own name can reverse the dollars that others are shown.**
- Input: create an account whose name is `Eve` followed by U+202E, the right-to-left override. Join a league, and win an $81 claim, which leaves $19. Another manager opens Trades.
- Right answer: her card shows "$19 left", or the name is refused. NOTES.md says that a name can't have a character that controls the text around it. It says so among the rules for team names, but no owner would want a rival to be able to garble a figure.
- What happened: the name was saved, and the card reads "Evetfel 91$ ·". The saved amount is right. An ordinary Hebrew name, `דנה`, also disorders that line: "$100" moves to the left of the name, away from "left", though its digits stay right.

### For the owner to decide
README.md or NOTES.md allows each of these, but they could hurt someone.
- **With no deadline, which is how every league starts, the commissioner can play the season alone.** Ann bid $0 on the best free agent and closed the week at once, 14 times running, before anyone else could bid. She won the season with all of her $100 left. A first deadline that's two seconds away is accepted too. Should a week stay open for some least time?
- **A commissioner can stall a league for a year.** A first deadline nearly a year ahead was accepted. Nobody else can move it, or take over until three days after it.
- **An offer of dollars can spoil a later claim with no warning.** Bo offers Cy $50 and an athlete, and then bids $80. The claim shows as valid, and only athletes get marks. Cy accepted a moment before the deadline, and the claim failed with "A trade left you only $50." Should a claim warn of dollars that are in an offer?
- **Anyone can join, and a few accounts can fill the server's memory.** With STET_MEMORY=128M, two accounts placed about 100,000 claims in a little over two minutes, and bids then got "This site has no room to save that." Once they had stopped, another league could still place a bid and close its week. Nothing can delete a league that has started.
- **A team's name can copy another's with a letter from another script.** `аnns`, with a Cyrillic а, was accepted beside `anns`. That does the same harm as bug 1, and would still do it once that's mended.

### What I tried
All of it was on the built server, and the page was in Chromium.
- Fourteen random seasons of six weeks, against a model of my own. They had 287 trades, each accepted twice at once, 59 lost ties and 22 kills of the server. Every move, verdict, roster, allowance, priority, score, mark and warning of spoiled claims matched.
- A stranger, a repeated call, a repeat's key used by someone else, and ids and weeks far out of range.
- The stream that keeps the commissioner's page up to date, while others bid and made offers. Its bytes were the same, and it didn't answer early. I didn't measure finer timing.
- The server's log, after refused bids and offers. A bid that's sent after its session has ended, or when memory is full, leaves a line with its route but not its manager. That's the server library's logging.
- Double clicks, double taps, dragging equal bids, odd ways of typing dollars, and Back after signing out. Forms that were open while a trade took the drop, the claim changed elsewhere, the deadline passed or the session ended. Deadlines in the hours when the clocks change.
- A season of twelve teams and 26 weeks, with a claim on every free agent in the last, at widths of 320, 768 and 1,280 pixels.

I didn't try an upgrade from an older release's data, or the staff's screens.
