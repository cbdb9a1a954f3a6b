# Reviews

## 2027-01-08, at aa80ea0
I found two bugs, both in names. I found none in settling, trading, marks or secrecy.

### Bugs
**1. A team can take a name that looks just like another's, or one that can't be seen.**
- Input: Ann's team is `anns`. On the League screen, Bo renames his to `anns` followed by U+2800, the blank Braille pattern, which is often pasted for an invisible name. Cy renames his to U+2800 alone. Ann and Bo each send Cy an offer, and all three win a claim.
- Right answer: both names are refused. NOTES.md says that team names which only differ in spacing or invisible characters count as the same, and that a name can't be all invisible.
- What happened: both were saved. Cy's Trades screen has two cards headed "From anns", and neither names its manager, so Bo's offer passes for Ann's. Results lists both Ann's win and Bo's as "To anns", and Cy's as just "To".

**2. A manager's own name can reverse the dollars that others are shown.**
- Input: create an account whose name is `Eve` followed by U+202E, the right-to-left override. Join a league, and win an $81 claim, which leaves $19. Another manager opens Trades.
- Right answer: her card shows "$19 left", or the name is refused. NOTES.md says that a name can't have a character that controls the text around it. It says so among the rules for team names, but no owner would want a rival to be able to garble a figure.
- What happened: the name was saved, and the card reads "Evetfel 91$ ·". The saved amount is right. An ordinary Hebrew name, `דנה`, also disorders that line: "$100" moves to the left of the name, away from "left", though its digits stay right.

### For the owner to decide
README.md or NOTES.md allows each of these, but they could hurt someone.
- **With no deadline, which is how every league starts, the commissioner can play the season alone.** Ann bid $0 on the best free agent and closed the week at once, 14 times running, before anyone else could bid. She won the season with all of her $100 left. A first deadline that's two seconds away is accepted too. Should a week stay open for some least time?
- **A commissioner can stall a league for a year.** A first deadline nearly a year ahead was accepted. Nobody else can move it, or take over until three days after it.
- **An offer of dollars can spoil a later claim with no warning.** Bo offers Cy $50 and an athlete, and then bids $80. The claim shows as valid, and only athletes get marks. Cy accepted a moment before the deadline, and the claim failed with "A trade left you only $50." Should a claim warn of dollars that are in an offer?
- **Anyone can join, and a few accounts can fill the server's memory.** With STET_MEMORY=128M, two accounts placed about 100,000 claims in a little over two minutes, and bids then got "This site has no room to save that." Once they had stopped, another league could still place a bid and close its week. Nothing can delete a league that has started.
- **A team's name can copy another's with a letter from another script.** `аnns`, with a Cyrillic а, was accepted beside `anns`. That does the same harm as bug 1, and would still do it once that's mended.

### What I tried
All of it was on the built server, and the page was in Chromium.
- Fourteen random seasons of six weeks, against a model of my own. They had 287 trades, each accepted twice at once, 59 lost ties and 22 kills of the server. Every move, verdict, roster, allowance, priority, score, mark and warning of spoiled claims matched.
- A stranger, a repeated call, a repeat's key used by someone else, and ids and weeks far out of range.
- The stream that keeps the commissioner's page up to date, while others bid and made offers. Its bytes were the same, and it didn't answer early. I didn't measure finer timing.
- The server's log, after refused bids and offers. A bid that's sent after its session has ended, or when memory is full, leaves a line with its route but not its manager. That's the server library's logging.
- Double clicks, double taps, dragging equal bids, odd ways of typing dollars, and Back after signing out. Forms that were open while a trade took the drop, the claim changed elsewhere, the deadline passed or the session ended. Deadlines in the hours when the clocks change.
- A season of twelve teams and 26 weeks, with a claim on every free agent in the last, at widths of 320, 768 and 1,280 pixels.

I didn't try an upgrade from an older release's data, or the staff's screens.

## 2027-01-08, at c46494a
This review looked where the one above didn't. The code is the same, so that one's bugs still stand. I found four more: one in secrecy, one in names and two small ones on the page.

### Bugs
**1. Anyone with an account can tell, to a hundredth of a second, when someone else bids or makes an offer.**
- Input: Ann starts a second league, of herself and a computer team, and sets its deadline 0.4 s ahead. She at once follows that league's `market/desk` through `/_calls/live`, with `prefer: wait=25`, as its page would. Half a second after that deadline, Cy places a claim in the league that they share.
- Right answer: what Ann gets, and when, doesn't depend on Cy's claim. NOTES.md says that nobody else can tell that there is a claim or an offer, even the commissioner. README.md leaves timing and this stream out of what's proved and tested, but the rule has no such exception.
- What happened: if Cy did nothing, or only read his screens, Ann heard that her week had locked about 1,607 ms after the deadline. If he bid, she heard at 506 ms, all three times, and at 510 ms when he made an offer. With sixty such leagues, whose deadlines were half a second apart, she watched for 30 seconds while Cy placed nine claims at random times. She caught all nine, each within 6 ms, with no false alarm.
- How far it goes: it takes a script, and she doesn't learn who, which athlete or how much. A sign-in and a refused bid look the same as a claim. So it tells most on a server with one league, and in a league of two it shows whether and when her rival is active.

**2. Team names that only differ in spacing are accepted, and can look the same.**
- Input: Ann's team is `Red Sox`, and on the League screen Bo renames his to `RedSox`. Or Ann's is `Bears`, and Bo's is `Bear`, U+200A (a hair space) and `s`. Each then sends Cy an offer.
- Right answer: "Another team has that name." NOTES.md says that team names which only differ in case, spacing or invisible characters count as the same.
- What happened: both names were saved. With the second, Cy's Trades screen has two cards headed "From Bears", which differ by about a pixel. This is the harm of the first review's bug 1, by another input.

**3. At the width of an upright tablet, a league's header doesn't fit, with ordinary names.**
- Input: an account named `Christopher Richardson` opens its league, `Springfield Sunday League`, during the season, in a window 820 pixels wide.
- Right answer: the header fits, as it does at 768 and 1,024 pixels.
- What happened: the page is 951 pixels wide and scrolls sideways. Sign out is off the screen, the manager's name is cut off, and the league's name is on three lines, the first partly above the window. It also scrolls at 800 and 900 pixels, and with a name of 37 characters at 1,024.

**4. An unsaved setting stops the league from being renamed once its season starts.**
- Input: before the season, Ann types an allowance of 200 on the League screen, and doesn't save it. She starts the season in another tab, and the allowance's field goes from the first. There she types a new league name, and presses Save settings.
- Right answer: the league is renamed. NOTES.md says that names can still change, and the name is the only field left in the form.
- What happened: each press was refused with "It's too late for that. The season has already started." It worked after a reload.

### For the owner to decide
- **Staff who also play can shut a rival out.** A member of staff disabled a manager in an open week, which signed him out at once. Nothing stops that just before a deadline, with the account enabled again after it. README.md warns against a host who plays, but not against staff who do.
- **A league's name can hold control characters.** One with U+202E, one with a line break and one that's only U+0000 were all accepted. NOTES.md rules those out for "a name", but among the rules for team names. Should that cover leagues too?

### What I tried
All of it was on the built server, and the page was in Chromium. Apart from the above, I found nothing wrong.
- Upgrades from 72c2dd3, 550e254 and fad376e, each killed in week 3 with claims pending. Desks, results, logs and standings were the same afterwards, but for the order of a manager's results, which was changed on purpose. Trading and closing then worked. Each old release refused the data once it had a trade, and left it whole.
- A second server on the same data, a missing folder with DATA_THERE, a folder reached by a link, and a journal that was emptied, altered or cut in half. One that's cut after a kill starts without its later claims, and the log warns of that.
- Guessing a rival's desk by sending its hash as the page's last result. That showed nothing without a random part that only the rival is sent. The headers of a bid's and a desk's replies have no counter.
- The staff's calls and screen: inviting an address that's in use, changing a higher rank's invitation, deleting a real account, joining while invited or disabled, reading a league, and a list of 1,205 people.
- Sorting, searching and paging the tables, and odd weeks in the address of Results.
- Nine tabs at once, signing out in another tab, and jumping between leagues with a dialog open. A team removed, a league deleted or a manager joining behind an open screen. An offer's warnings while offline, and reordering claims by keyboard, online and off.
- Deadlines in three odd time zones, with years far out of range, and with fractions of a millisecond.

I couldn't try out/backup, which this copy of Stet can't write. I didn't try a real mail relay or a proxy.
