# Reviews

## 2027-01-08, of 291e7f4
This found one small bug. It found no wrong winner, leak of picks, lost saved data or panic.

### What was tried
All of it was on the built server, by direct calls and in Chromium.
- **Callers:** a visitor, a guest and a slip on the volunteers' routes; inviting someone again, and joining with an invited address; a repeated call across a restart.
- **Races:** 60 random evenings, each with two closings at once and then three volunteers passing, handing over and giving away at once. Nobody went over the limit, no collected prize changed, and each guest's results agreed with the desk and named nobody.
- **Size:** 199 guests in all of 200 baskets, 2,000 guests among 200 prizes, 1,500 guests in all of 30 baskets, 250,000 entries, and one account with 20,000. No draw took a second. The first four gave the same desk after a restart.
- **The tablet:** “Done” with moves still on their way, Back, two idle minutes, a code that's left typed, a slip that's replaced while it's open, and going offline.
- **The front table and the desk:** a slip's dialog under Escape, a server restart, an ended session and printing in dark mode; a slip made as the baskets lock; a prize that moves during a confirmation; retyping a chosen guest; accents and apostrophes in a search; lock times at a change of the clocks, and in the year 9999.

### Bugs
1. **The desk can't find a prize whose name is a number.**
   - Input: list a prize named “1984”, make a slip for Gran, close the drawing, and give her that prize. Type `1984` in the desk's search.
   - Right answer: “Collected (1)”, with that prize. NOTES.md says that the search finds a prize that was given away “by its guest's name or its own”, and the field says “Name, number or prize”.
   - What it did: every tab showed 0, with “Nothing here matches that.” It isn't found while it's unclaimed either.

### For the owner to decide
The rules allow each of these, or README.md or NOTES.md names the gap. Each was tried, and could hurt someone. The worst is first.
1. **A playing volunteer can still take a prize for certain, by changing the prizes and then drawing.** Ann had 500 entries in the bike's basket, and Pat, a volunteer, had one in the mug's. Pat renamed the bike “A mug” and the mug “Bike”, and closed the drawing. Pat won “Bike”, and Ann was told that she had won “A mug”, with no word of a change. Removing the bike and listing it again works too, and leaves Ann's 500 out of the draw. You allowed changes with no least time, and allowed hindering a rival “since each is on record”. But no screen says who changed a prize or who closed the drawing. The server's log has who made each call, and not what was changed.
2. **A leftover can cost a guest the prize that they wanted** (the open question in NOTES.md). With a limit of 1, Ann was next in line for the bike and was given the mug. The bike was then passed, skipped her and became unclaimed, and giving it to her was refused. The dialog says that a leftover counts toward the limit, but not that this guest is in line for something.
3. **A volunteer who keeps a slip isn't playing.** Val made a slip with 500 entries, chose its PIN, won with it, and marked that prize collected herself.
4. **Picks made on an offline tablet are lost if the holder leaves.** The screen counts an entry as placed at once, and says only after a few seconds that it's waiting for the server. After “Done” it tries for about 30 seconds, and then drops the move. The notice that a change may not have been saved goes to whoever is at the tablet next, and not to the holder.
5. **Whoever has seen a slip's code can keep its holder out,** with five wrong PINs every 15 minutes. Once the baskets are locked the slip can't be replaced, so the holder can't sign in to see their results.
6. **Inviting someone again renames them in the record.** Ivy was invited, never chose a password, and was given entries and a leftover. A volunteer invited her address again as “Someone else”, and the desk then said that “Someone else” had been given the prize.
7. **An 800 by 600 projector hides winning numbers.** That's below the size that NOTES.md promises. With eight prizes, the numbers after the fourth were cut off or below the screen.
