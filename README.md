# Blind Claims

Blind Claims is a web app that runs a fantasy league's weekly bidding for athletes whom nobody owns. Each manager places hidden bids, called claims, from an allowance that has to last the season. When the commissioner closes the week, the highest valid bid is awarded, the rest are checked again, and so on. The league sees a log of the moves, and each manager is told why their other claims failed.

Managers can also trade athletes and dollars. The athletes are invented, and so are the games that decide the standings. NOTES.md has the full rules.

## Play a week
You need Stet, and Node 22.15 or later. Start the server from this folder:

    stet run --watch

1. Open http://127.0.0.1:8081 and press **Create an account**. Enter the email `ann@example.com`, the name `Ann` and the password `a-password`, and press **Join**.
2. The server prints its mail in the terminal instead of sending it. Enter the code that follows "Your code to join", and press **Join** again.
3. Name your league `Sunday League` and your team `Owls`, and press **Create league**. You're its commissioner.
4. Press **Add a computer team**, then **Start the season** and **Start it**. In a real league, you would first send your friends the invitation link. You now have $100, six athletes and one open spot.
5. Press **Bid** beside the first free agent, enter `60`, and press **Place claim**. Bid `50` on the second in the same way. You can't afford both, so that one is marked as a fallback.
6. Press **Close week 1**, and then **Settle the claims**.

The Results screen then says how each claim ended. Your athletes will have other names.

| Claim | Verdict | Reason |
|-|-|-|
| $60 for Abe Stroud | Won | This filled an open spot. |
| $50 for Kit Yarrow | Not enough left | After winning Abe Stroud for $60, you had $40 left. |

## Before you run a real league
**A tie gives something away.** The log shows that a winner won a tie, so the league learns that someone else bid that amount. If only one team was behind the winner in priority, as in any league of two, it also learns who.

**Timing can show a little.** The server never holds an answer until something changes, and an open screen asks again every two seconds by its own clock. But an answer can be slower while someone else's call is being handled. A script on a quiet server could tell that somebody did something just then, though not who or what, unless there are few enough users to guess. Closing a week also takes longer the more claims it has, so a commissioner who times it could guess roughly how many there were.

**Letters can look alike.** A team can't copy another's name by changing its case, spaces or invisible characters. But `Bears` with a Cyrillic а can still pass for `Bears`.

**Without a deadline, a league has to trust its commissioner,** who also plays. They can close a week at any time, or set a first deadline that's only moments away.

**Staff shouldn't play.** The site's staff and admins look after accounts at /people, and admins can demote or disable each other. One who plays could disable a rival just before a deadline, which keeps that rival from bidding.

**Nor should the host.** The server's log says nothing of bids or offers, but whoever can read its disk can read them all.

## What's proved
These rules about the server are proved for every input:
- No roster goes over its limit, no athlete is on two rosters, and no team goes below $0.
- Only its manager can change a team's claims, and only while the week is open and its deadline hasn't passed. A new claim is accepted just when it's in time, valid and the team's first for that athlete.
- Settling awards the highest bid that's still valid, until none is left. A tie goes to the better priority, and its winner moves to the back. Winners pay exactly what they bid, and every other bid fails with its true cause.
- A trade happens whole, once and on the terms that both managers agreed to. It makes and loses no dollars, and changes no claim.
- A manager is sent the mark "In an offer" or "Named as a drop" just when their own offers or claims make it true.
- No week closes before its deadline, a deadline that has passed never moves, and results are never rewritten. A deadline is never removed, or brought forward to less than 24 hours away.
- Apart from trades, only the commissioner can change a league or its season. Another manager can take the job just when the week is overdue.
- No answer or refusal about a league depends on anyone else's claims, or on an offer between two others that hasn't been accepted. That holds for the commissioner too. It leaves out what closing a week makes public, and how long an answer takes.

The proofs take Stet's store and sign-in on trust, and assume that the server's clock isn't set back. Only settling is proved never to panic. Any other call that panics saves nothing.

Two steps of closing a week aren't proved, but are checked on every save: that no team is left out, and that the saved rosters, allowances and priority are those that the log gives.

## What's only tested
- The page is only tested, including what it shows and sends, and that it fits a phone.
- So is the rest of secrecy: that closing a week shows nothing of a failed claim beyond a tie, that computer teams bid blind, and that neither the server's log nor the moment of an answer gives a claim away. The tests of timing use a simulated clock, so they don't see the server's load.
- So are accounts, invitations, names, the draft's picks, the games, the wording of reasons, the order in which a change leaves equal bids, and the time at which a deadline repeats.
- So are races, lost replies, crashes and the largest possible week.

To run the proofs and the tests, which also need Chromium and Python 3:

    stet prove
    stet test --scripts

## Putting it online
Stet's web pages are still experimental. Run `stet release --target x86_64-linux-gnu`, copy everything in out/ to the server, and start out/main with these settings:
- HOST=0.0.0.0 serves other machines, and PORT is 8080 by default. HOSTS lists the names that people call it by, separated by commas. The server refuses any other, apart from an address or a local name such as localhost.
- STET_BEHIND_PROXY=https says that a proxy in front of it handles TLS. With no proxy, set it to `none`. Passwords and cookies then travel unencrypted.
- STET_MEMORY limits its memory, as in 2G. Every league is held there, and once it's three quarters full nobody can bid. A new season of twelve teams takes about 50 KB, but anyone can join, and an account that sets out to can take about 100 MB.
- DATA is the folder that it saves in, which has to be on a disk that lasts. After the first start, set DATA_THERE=1, so that it won't start empty if that disk is missing.
- ADMIN_EMAIL and ADMIN_PASSWORD add an admin. Use an address that's yours, since its mail can reset the password. If no admin can sign in, a new address adds another.
- SMTP is the mail relay's HOST:PORT, and SMTP_LOGIN is user:password@HOST if it needs a login. MAIL_FROM is the sender's address, and SITE_URL is where a mail's links lead.

To take a backup, stop the server and copy DATA. Never copy it while the server is running. Take one before you upgrade, since an older release may not start on data that a newer one has saved.

## Reading the code
Start with ledger.stet, trade.stet and settlement.stet in src/game/, which are all plain functions. AGENTS.md says where the rest is, and how to write a test.

The page uses Stet's look, data_table, sortable, dialog, toasts, tabs, menus, tooltips, avatar, relative_time and icons. It leaves out combobox, since a drop is chosen from at most twelve athletes, and its MultiSelect, since ticking a trade's athletes lets both rosters be compared. It leaves out shortcuts, since nothing in it is done often enough to need one.
