# Reviews

## 2027-01-08, of 291e7f4
This found one small bug. It found no wrong winner, leak of picks, lost saved data or panic.

### What was tried
All of it was on the built server, by direct calls and in Chromium.
- **Callers:** a visitor, a guest and a slip on the volunteers' routes; inviting someone again, and joining with an invited address; a repeated call across a restart.
- **Races:** 60 random evenings, each with two closings at once and then three volunteers passing, handing over and giving away at once. Nobody went over the limit, no collected prize changed, and each guest's results agreed with the desk and named nobody.
- **Size:** 199 guests in all of 200 baskets, 2,000 guests among 200 prizes, 1,500 guests in all of 30 baskets, 250,000 entries, and one account with 20,000. No draw took a second. The first four gave the same desk after a restart.
- **The tablet:** “Done” with moves still on their way, Back, two idle minutes, a code that's left typed, a slip that's replaced while it's open, and going offline.
- **The front table and the desk:** a slip's dialog under Escape, a server restart, an ended session and printing in dark mode; a slip made as the baskets lock; a prize that moves during a confirmation; retyping a chosen guest; accents and apostrophes in a search; lock times at a change of the clocks, and in the year 9999.

### Bugs
1. **The desk can't find a prize whose name is a number.**
   - Input: list a prize named “1984”, make a slip for Gran, close the drawing, and give her that prize. Type `1984` in the desk's search.
   - Right answer: “Collected (1)”, with that prize. NOTES.md says that the search finds a prize that was given away “by its guest's name or its own”, and the field says “Name, number or prize”.
   - What it did: every tab showed 0, with “Nothing here matches that.” It isn't found while it's unclaimed either.

### For the owner to decide
The rules allow each of these, or README.md or NOTES.md names the gap. Each was tried, and could hurt someone. The worst is first.
1. **A playing volunteer can still take a prize for certain, by changing the prizes and then drawing.** Ann had 500 entries in the bike's basket, and Pat, a volunteer, had one in the mug's. Pat renamed the bike “A mug” and the mug “Bike”, and closed the drawing. Pat won “Bike”, and Ann was told that she had won “A mug”, with no word of a change. Removing the bike and listing it again works too, and leaves Ann's 500 out of the draw. You allowed changes with no least time, and allowed hindering a rival “since each is on record”. But no screen says who changed a prize or who closed the drawing. The server's log has who made each call, and not what was changed.
2. **A leftover can cost a guest the prize that they wanted** (the open question in NOTES.md). With a limit of 1, Ann was next in line for the bike and was given the mug. The bike was then passed, skipped her and became unclaimed, and giving it to her was refused. The dialog says that a leftover counts toward the limit, but not that this guest is in line for something.
3. **A volunteer who keeps a slip isn't playing.** Val made a slip with 500 entries, chose its PIN, won with it, and marked that prize collected herself.
4. **Picks made on an offline tablet are lost if the holder leaves.** The screen counts an entry as placed at once, and says only after a few seconds that it's waiting for the server. After “Done” it tries for about 30 seconds, and then drops the move. The notice that a change may not have been saved goes to whoever is at the tablet next, and not to the holder.
5. **Whoever has seen a slip's code can keep its holder out,** with five wrong PINs every 15 minutes. Once the baskets are locked the slip can't be replaced, so the holder can't sign in to see their results.
6. **Inviting someone again renames them in the record.** Ivy was invited, never chose a password, and was given entries and a leftover. A volunteer invited her address again as “Someone else”, and the desk then said that “Someone else” had been given the prize.
7. **An 800 by 600 projector hides winning numbers.** That's below the size that NOTES.md promises. With eight prizes, the numbers after the fourth were cut off or below the screen.

## 2027-01-08, a second review, of fe37d71
This looked where the first didn't, and found three bugs, all seen in the page. It found no wrong winner, leak of picks or panic. The first review's bug is still open, since no code has changed.

### What was tried
All of it was on the built server, by direct calls and in Chromium.
- **Accounts:** withdrawing and re-inviting people of each role, a reset for a disabled account, two organizers demoting each other at once, a role that changes under an open screen, and restarts with an ADMIN_EMAIL that's taken.
- **Hosting:** a mail relay that refuses, hangs or is down; 320 requests to join and 4,500 wrong codes from one address; plain HTTP under a local name, and the cookies behind an HTTPS proxy; a second server on the same data; and a 90-second outage, after which every open screen caught up. A data file with a changed bit was refused. One that was cut short lost its last saves, and the log said so.
- **The page:** two saves on their way at once, leaving a screen during a save, two volunteers editing the settings, a half-typed lock time, one guest on two phones, dragging favorites by touch, Arabic names, markup in a prize's name, and phones and tablets from 360 wide.
- **Size:** 500,000 entries among 200 prizes drew in 3 s, and 1,200 guests in all of 200 baskets in 5 s. With 5,000 guests the draw took under a second.

### Bugs
1. **A new slip's code can be lost without ever being shown, and the volunteer isn't told.**
   - Input: “Gran (slip 1)” has three entries in the bike's basket. On the Entries screen, take the browser offline, replace her slip and confirm. While that waits, make a slip for Nan, and go back online. Restarting the server in place of going offline does the same.
   - Right answer: both slips are shown. NOTES.md says that a code “is shown once”, and nobody can look it up afterward.
   - What it did: it saved both, but showed only Nan's, with no notice. “Gran (slip 4)” never appeared, even after “Close”, and her old code was refused as replaced. So her entries were in no basket, on a slip that nobody could open. Replacing it again works, but only until the baskets lock.
   - A code also goes unasked if the volunteer presses “Make slip” and then “Prizes” on a slow network. With 400 ms of latency, the slip showed for 0.8 s and closed by itself. Back or a reload while it's open loses it too, with no question.
2. **A guest can be left untold that a prize with their entries was removed.**
   - Input: Ann has nine entries, with five in the cake's basket. Her phone is offline for a few seconds, in which she taps + on the bike and a volunteer removes the cake. Then it reconnects. It's the same if her tap just takes 1.5 s to arrive.
   - Right answer: “A prize was removed, so you have 5 entries back.” NOTES.md says that “their guests are told”.
   - What it did: no screen of hers said so, before the draw or after it. The cake was gone and the count of unused entries was higher, and those five were left out of the draw.
   - On a good network, a guest who has scrolled down a phone misses it too. The notice was about 1,000 pixels above the screen, and her next tap on any basket removed it for good.
3. **On a phone or an upright tablet, the tally of unused entries is hidden behind the header.** This one is small.
   - Input: open a drawing of 16 prizes as a guest with entries, at 360, 390, 768 or 820 wide, and scroll down.
   - Right answer: the bar with “9 unused” and the link to “Your favorites” stays in view, as site/style.css says that it does.
   - What it did: the header covered all of it, for an account and for a slip. The ranking comes after the last prize there, and that link is the only sign of it.

### For the owner to decide
These are in addition to the first review's. Each was tried, and the worst is first.
1. **A playing organizer can shut a rival out.** Pat, an organizer with one entry, disabled Ann before she had placed her 500, closed the drawing, won the bike, and enabled Ann again. You allowed hindering a rival “since each is on record”, but no screen shows that Ann was ever disabled.
2. **Guests with the same name look alike in the record.** Two accounts named “Sam Lee” differ only by their numbers in the table of entries, so a volunteer could void the wrong one's, which can't be undone. An account can also be named “Gran (slip 1)”, which reads just like that slip there and at the desk.
3. **“Add all” can be undone only one entry at a time.** It doesn't ask first. A guest who puts 500 entries in the wrong basket needs 500 taps to get them back.
4. **A volunteer can undo an organizer's disabling of an invited guest.** An organizer disabled Ivy, who had no password or entries yet. A volunteer withdrew her invitation and invited the address again, which made an account that wasn't disabled. NOTES.md leaves enabling to organizers.
