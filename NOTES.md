# Notes

## Rules that must always hold

### Who may see and do what
- A **visitor** can only sign in with an account or a slip, create an account or reset a password.
- A **guest** sees every drawing and its prizes, and their own entries and ranking. After the draw they see each basket's size and winning number, and their own place on its list. They never see another guest's name.
- A **volunteer** also sets up drawings, lists prizes, invites guests, gives and voids entries, makes and replaces slips, closes a drawing, and hands over, passes or gives away each prize.
- An **organizer** is a volunteer who also gives out roles, and disables and enables accounts.
- Before the draw, the app tells nobody but you where your entries are, whether you've used them, or whether any have come back from a removed prize. That goes for volunteers and organizers too, though not for whoever can read the server's log or disk.
- After the draw, volunteers see who holds each prize, whom it has passed, and its next three alternates. Nobody is shown your ranking, though which prizes you keep says something about it.
- A refusal says why, and changes nothing. None tells a volunteer where anyone's entries are, or how anyone ranked the prizes.
- Giving or voiding entries, making a slip, and passing, handing over or giving away a prize are each shown under the name of the volunteer who did it. That record is never rewritten.

### Volunteers who take part
A volunteer or an organizer is **playing** in a drawing while their account has an entry in it that isn't voided, used or not.
- Nobody who is playing in a drawing voids another person's entries in it, replaces a slip, adds, edits or removes its prizes, changes its win limit, passes another person's prize, gives a prize away, or hands a prize to themselves. Each refusal says who can do it instead.
- They may do all else that a volunteer does, even where it hinders a rival.

### Entries
- Every entry is unused or in exactly one basket.
- No entry number is given out twice in a drawing, even after it's voided, and an entry never changes hands.
- Nobody gives entries to their own account.
- You can move only your own entries, and change only your own ranking.
- If a prize is removed, the entries in its basket **come back** to their guests, unused. A guest's notice counts those that aren't voided and haven't been placed since, even if they were then taken out again. While the baskets are open it's in view wherever the guest has scrolled, and after that it says that they were left out of the draw.

### Locking and closing
The baskets are **locked** from a drawing's lock time, if it has one, until the draw. A volunteer reopens them by moving or clearing that time.
- While they're locked or drawn, nobody is given entries, moves one or changes a ranking.
- The prizes and the win limit change only while the baskets are open, though one save may both reopen them and change the limit.
- A drawing is drawn once, by a volunteer. After that, its prizes, its entries and its win limit don't change.

### The win limit
- Nobody holds more prizes than the win limit, whether they're waiting, collected or given away to them.
- Anyone drawn too often keeps their favorites, and the rest pass down the lists.
- An alternate who is at the limit trades up by their ranking, without being asked, and the prize that they give up passes down its own list. One that they've collected or been given stays theirs, so an alternate whose limit is full of those is skipped.
- A prize is never given away to a guest who is at the limit. If everyone is, it stays unclaimed.

### The lists
- Each prize's list has just the guests who have an entry in its basket, each with their own rank for it.
- Every entry in a basket has the same chance, whatever happens in the other baskets. An unused or voided entry never wins.
- A guest has one turn on each list. More entries give a better chance of an early place, which is that of their first entry out.
- Passing a prize never reshuffles its basket. It goes to the next alternate who can take it.
- Lists only move down. A list never brings a prize back to someone it has passed, even if they have room again later.
- Only a prize that has a holder can be handed over, and a collected prize is never taken back.

### Giving prizes away
A prize is **unclaimed** if nobody entered its basket or its list has run out, until it's given away.
- Only an unclaimed prize is given away, and only once. It's collected at once, and recorded with its guest and its time.
- The guest needs an unvoided entry in that drawing, used or not. They needn't have entered that basket, and it may have moved past them.
- It has no winning number. Its list and its history don't change, and no other prize moves.
- Volunteers see who got it, and no other guest is told. Its guest sees “Given to you”, and other guests and the big screen see “Given away”.

### Paper slips
A **slip** is one guest in one drawing, with its own win limit. It has no role, gets no mail, and isn't listed under People.
- Every rule on entries, privacy and winning holds for a slip as for an account. So the rules for giving entries apply to making one.
- Its number is that of its first entry, and volunteers see it everywhere as “Gran (slip 6)”.
- It has entries only in its own drawing, and at most 500 that aren't voided.
- Its code is ten random letters and digits, with none that look alike. Nobody can look up or reset a code or a PIN.
- Every new code is shown once, to the volunteer who made or replaced the slip, unless they were asked and chose to leave. Slips are shown one at a time, oldest first, each until it's closed, on whichever of the app's screens the volunteer goes to. While one is open or on its way, a link, Back, signing out, a reload and closing the tab all ask first.
- Its holder chooses a four-digit PIN when they first sign in. From then on nobody signs in to it without both its code and that PIN, not even the volunteer who made it.
- Five wrong PINs in a row stop that slip's sign-ins for 15 minutes, and nobody else's. Nothing lengthens a stop, since it shuts out the holder too, and five more tries are allowed after it. Screens that are already signed in stay so.
- “Done” is always in view, and signs its holder out. So do two minutes without a touch, unless they ticked “This is my own phone”. The next person finds nothing of theirs, not even a code that was typed and then left for two minutes.
- Replacing a slip voids its remaining entries and makes a new one, with the same name and as many entries, newly numbered and unused. That takes open baskets and a slip with an unvoided entry. Once the baskets are locked, a lost slip's picks stand, and the desk goes by name.
- Replacing never leaves both slips working. The old one stops at once, on open screens too, and is never given entries or replaced again.

## Other rules that a user would notice

### Drawings
- A drawing has at most 200 prizes, a win limit is from 1 to 20, and a batch has at most 500 entries.
- A drawing's name and note can be changed at any time. It can be deleted, with its prizes, until its first entry is given, and can be closed only once it has a prize and an entry has been given.
- A drawing may be closed before its lock time. The confirmation then gives the time that guests were shown, and says that this closes the baskets early.
- If someone else changes a drawing's settings while a volunteer is about to close it, the draw is stopped, and they can press again.
- Where playing or locked baskets would have a volunteer refused, the screen says why in place of the button. So do the settings form and a prize's form that was already open, which keeps what was typed. If both apply to the prizes or the win limit, the change is refused for playing, and the screens give that reason and then the lock.
- The closing screen tells a playing volunteer that passing prizes will need a volunteer with no entries.

### Entries and picks
- Until the draw, a volunteer can void a whole batch, even while its entries are in baskets, since refusing would tell them that the entries had been used. The batch stays in the volunteers' record, and its guest is told.
- Disabling an account leaves its entries in the draw. Void them to take them out.
- A basket that you enter for the first time goes to the bottom of your ranking. One that you empty and fill again keeps its place.
- A guest who ranks a prize above one that has just been removed is asked to try again.
- On a phone or an upright tablet, a bar with the count of unused entries and a link to “Your favorites” stays in view below the header.

### Results and the desk
- A guest who has collected all that they may win is no longer told that they're an alternate. The desk lists alternates who would be skipped, since leaving them out would give away rankings.
- Before a hand-over, the desk asks to see “Your #12 won”, which only the holder's screen says, and only until they collect. If the winner is a slip, it asks for either that or the slip.
- To give a prize away, the desk offers the guests who have an unvoided entry, each account with its email address. A number finds only the slip that has just that number.
- In the desk's search, a number finds the prize that's held with that winning number, and any prize whose name has those digits with no other digit next to them. With “#” in front it finds only the winning number, and it's never matched against guests' names. A prize that was given away is found by its guest's name or its own.
- The big screen shows eight prizes at a time. In a window of 960 by 576 or more, they and their numbers grow to fill it, and it cuts long names short so that every number is in view.

### Slips
- “I have a slip” comes first on the sign-in page.
- A slip's name has up to 100 characters, as an account's does. The case, spaces and hyphens of its code don't matter.
- A PIN that isn't four digits is refused without counting as a wrong one.
- A slip's holder is kept on their own drawing's screen. On their own phone they stay signed in for 30 days. A slip is signed in on at most 20 devices at once, as an account is.
- A slip whose entries have all been voided can sign in, and can be given more.
