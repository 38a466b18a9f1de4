# Notes

## Open questions
None.

## Rules that must always hold

### Who may see and do what
- A **visitor** can only sign in with an account or a slip, create an account or reset a password.
- A **guest** sees every drawing and its prizes, and their own entries and ranking. After the draw they see each basket's size and winning number, and their own place on its list. They never see another guest's name.
- A **volunteer** also sets up drawings, lists prizes, invites guests, gives and voids entries, makes and replaces slips, closes a drawing, marks each prize collected or passes it on, and gives away those that are unclaimed. One who is playing may do less, as below.
- An **organizer** is a volunteer who also gives out roles, and disables and enables accounts.
- Before the draw, the app tells nobody but you where your entries are, or whether you've used them. That goes for volunteers and organizers too, though not for whoever can read the server's log or disk.
- After the draw, volunteers see who holds each prize, whom it has passed, and its next three alternates. Nobody is shown your ranking, though which prizes you keep says something about it.

### Volunteers who take part
A volunteer or an organizer is **playing** in a drawing while they have an entry in it that isn't voided, used or not. This goes by account.
- Nobody who is playing in a drawing voids another person's entries in it, replaces a slip, adds, edits or removes its prizes, changes its win limit, passes another person's prize, gives a prize away, or hands a prize to themselves.
- They can do the rest: give entries, make slips, void their own entries, change the drawing's other settings, close it, pass a prize of their own, and hand others their prizes. That's allowed even where it hinders a rival. The screens show who gave or voided entries, made a slip, and passed or handed over a prize, but not who changed the settings or closed the drawing.
- Each refusal changes nothing, and says why and who can do it instead.
- No refusal tells a volunteer where anyone's entries are, or how anyone ranked the prizes.
- Passes and pickups that have already been made stand, whoever made them.

### Entries
- Every entry is unused or in exactly one basket.
- No entry number is given out twice in a drawing, and an entry never changes hands.
- Only volunteers give or void entries, under their own names, and nobody gives entries to their own account.
- You can move only your own entries, and change only your own ranking.
- Nobody moves an entry or changes a ranking once the baskets are locked or drawn.
- A guest whose entries come back from a removed prize is told until they've placed them, and nobody else is told.

### Paper slips
A **slip** is one guest in one drawing, with its own win limit. It has no role, gets no mail, and isn't listed under People.
- Every rule on entries, privacy and winning holds for a slip as for an account.
- Its number is that of its first entry, and volunteers see it everywhere as “Gran (slip 6)”.
- The rules for giving entries apply to making one, and a refusal leaves no slip behind and uses up no number.
- It has entries only in its own drawing, and at most 500 that aren't voided.
- Its code is ten random letters and digits, with none that look alike, and is shown once. Nobody can look up or reset a code or a PIN.
- Every new slip's code is shown to the volunteer who made it, unless they were asked and chose to leave.
- Its holder chooses a four-digit PIN when they first sign in. From then on nobody signs in to it without both its code and that PIN, not even the volunteer who made it.
- Five wrong PINs in a row stop that slip's sign-ins for 15 minutes, and nobody else's. A stop never gets longer, since it shuts out the holder too.
- “Done” is always in view, and signs its holder out. So do two minutes without a touch, unless they ticked “This is my own phone”. The next person finds nothing of theirs.
- Replacing a slip voids its remaining entries and makes a new one, with the same name and as many entries, newly numbered and unused. That takes open baskets, a volunteer who isn't playing, and a slip with an unvoided entry.
- Replacing never changes how many unvoided entries there are, and never leaves both slips working. The old one stops at once, on open screens too, and is never given entries or replaced again.
- Once the baskets are locked, a lost slip's picks stand, and the desk goes by name.

### While the baskets are locked
- The prizes and the win limit don't change. The baskets must be reopened first, by moving or clearing the lock time, and one save may both reopen them and change the limit. They need stay open for no least time.
- The drawing's name and note can still change, and entries can still be voided. A drawing that has no entries can still be deleted, with its prizes.

### The draw
- A drawing is drawn once. After that, its prizes, its entries and its win limit don't change.
- Each prize's list has just the guests who have an entry in its basket, each with their own rank for it.
- Every entry in a basket has the same chance, whatever happens in the other baskets. An unused or voided entry never wins.
- Nobody holds more prizes than the win limit, counting those that they've collected or been given.
- A guest has one turn on each list. More entries give a better chance of an early place, which is that of their first entry out.
- Anyone drawn too often keeps their favorites, and the rest pass down the lists.
- Passing a prize never reshuffles its basket. It goes to the next alternate who can take it.
- An alternate who is at the limit trades up by their ranking, without being asked, and the prize that they give up passes down its own list. A prize that they've collected stays theirs.
- Lists only move down. A list never brings a prize back to someone it has passed, even if they have room again later.
- Only a prize that has a holder can be handed over, and a collected prize is never taken back.
- Each pass and pickup is recorded under the volunteer who made it, and that record is never rewritten.

### Giving prizes away
A prize is **unclaimed** if nobody entered its basket or its list has run out, until it's given away.
- Only an unclaimed prize is given away, and only once. It's collected at once, and never taken back.
- The guest needs an unvoided entry in that drawing, used or not, and room under the win limit. They needn't have entered that basket, and it may have moved past them.
- It counts toward its guest's win limit. So a guest who is at the limit is refused, even if their own prize is still waiting, and one who fills it with a leftover is skipped as an alternate from then on. If everyone is at the limit, a leftover stays unclaimed.
- It has no winning number. Its list and its history stay as they were, and no other prize moves.
- Each is recorded with its guest and its time, under the volunteer who gave it.
- Volunteers see who got it, and no other guest is told. Its guest sees “Given to you”, and other guests and the big screen see “Given away”.
- A refusal says why, and changes nothing.

## Other rules that a user would notice
- A drawing may have a time at which its baskets lock. The draw itself waits for a volunteer, who can move that time until then. No entries are given while the baskets are locked.
- While the baskets are locked, the prizes screen and the settings form say that they must be reopened first. A form that was already open says so too, and keeps what was typed.
- A drawing may be closed before its lock time. The confirmation then gives the time that guests were shown, and says that this closes the baskets early.
- If someone else changes a drawing's settings while a volunteer is about to close it, the draw is stopped, and they can press again.
- On a phone or an upright tablet, a bar with the count of unused entries and a link to “Your favorites” stays in view below the header.
- A basket that you enter for the first time goes to the bottom of your ranking. One that you empty and fill again keeps its place.
- If a prize is removed, the entries in its basket become unused. Their guest's notice counts those that aren't voided and haven't been placed since, even if they were taken out again. While the baskets are open it's in view wherever the guest has scrolled, and after that it says that they were left out of the draw. A guest who tries to rank another prize above it is asked to try again, and their ranking stays as it was.
- Until the draw, a volunteer can void a whole batch, even while its entries are in baskets. Refusing would tell them that the entries had been used.
- A voided batch stays in the volunteers' record, its guest is told, and its numbers aren't used again.
- A playing volunteer's screens say why, and who can do it instead, in place of each button that would be refused. So does the settings form, and a prize's form that was already open, which keeps what was typed. If the baskets are locked too, a change is refused for playing, and the screens give both reasons. Before the draw, the closing screen tells them that passing prizes will need a volunteer with no entries, whom an organizer can appoint at any time.
- A guest who has collected all that they may win is no longer told that they're an alternate. The desk still lists alternates who would be skipped, since leaving them out would give away rankings.
- Before a hand-over, the desk asks to see “Your #12 won”, which only the holder's screen says, and only until they collect. If the winner is a slip, it asks for either that or the slip.
- Neither a pass nor a collection can be undone.
- To give a prize away, the desk offers the guests who have an unvoided entry, each account with its email address. A number finds only the slip that has just that number.
- In the desk's search, a number finds the prize that's held with that winning number, and any prize whose name has those digits with no other digit next to them. With “#” in front it finds only the winning number, and it's never matched against guests' names. A prize that was given away has no winning number, and is found by its guest's name or its own.
- A drawing can be deleted only until its first entry is given, and can be closed only once it has a prize and an entry has been given.
- A drawing has at most 200 prizes, a win limit is from 1 to 20, and a batch has at most 500 entries.
- The big screen shows eight prizes at a time. In a window of 960 by 576 or more, they and their numbers grow to fill it, and it cuts long names short so that every number is in view.
- Disabling an account leaves its entries in the draw. Void them to take them out.
- A slip's name has up to 100 characters, as an account's does. The case, spaces and hyphens of its code don't matter.
- Slips that are made or replaced are shown one at a time, oldest first, each until it's closed. While one is open or on its way, a link, Back, signing out, a reload and closing the tab all ask first. If the volunteer goes on to another of the app's screens, it's shown there.
- “I have a slip” comes first on the sign-in page.
- A PIN that isn't four digits is refused without counting as a wrong one. Tries during a stop don't lengthen it, five more are allowed after it, and screens that are already signed in stay so.
- A slip's holder is kept on their own drawing's screen. On their own phone they stay signed in for 30 days. A slip is signed in on at most 20 devices at once, as an account is.
- A code that's typed and then left for two minutes is cleared, so that the next person can't choose its PIN.
- A slip whose entries have all been voided still signs in, and can be given more.
