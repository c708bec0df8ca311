# Notes

## Open questions about the spec
- **Should a loop's order also allow for what a sender has passed on already?** The third rule below compares each transfer with all that had reached its sender, as the ticket words it, and not with what was left. So if only 1 item reached Kell, and Kell reports nine transfers of 1 to Orrin, which reports sending 9 back, that adds up. The totals are still right, but the trail and a letter to Orrin say that it received 9.
- **Should an earlier reply have to add up by itself?** The second rule looks only at what it held. Of 40 items, a reply that holds 40 and has returned 40 is refused alone, but is counted if a later one that holds none is in the book.
- **Should there be a limit on what one person can add?** There's none, and nothing can be erased. A researcher with a script can make a collection too large to change in about 60 calls, and only a backup would undo that. They could fill the server too. A limit on a reply's transfers and changes, and on each person's writes in a day, would stop it.
- **Should renaming an institution be for officers, or be recorded?** Any researcher can do it, and it leaves no trace. It changes the name on every reply and letter, including other people's, and on the officer's old record.
- **Should a transfer's or a collection's year have to be past?** 2904 is accepted, and goes into the drafted letter.
- **Should a half-typed reply be kept on the device?** Once it has a transfer, Back or a reload only quotes its text in a notice. Keeping it whole would leave it there after a sign-out.

## Rules that always hold
The numbers
- Items held, returned and unexplained add up to the collection's original count, and none of the three is below zero.
- No institution passes on more than it received. What it holds, has returned and has passed on don't come to more than that either.
- The replies that count are those that stand and give figures. The server and the page count the same ones.
- Counted replies add up exactly when all three of these are so, whatever order they were logged in. Replies that add up together can all be counted, and replies that don't never are.
  1. What each institution holds, has returned and has passed on comes to no more than all that reached it, including what came back. The latest reply says what's held. Of two with one date, the one logged last does.
  2. No earlier reply says that its writer held more than all that reached it.
  3. A loop doesn't supply itself: the transfers can be put in an order in which none is larger than all that had reached its sender before it.
- An institution is on the list to write to exactly when it has items to explain.

Who may see and do what
- A visitor sees nothing but the sign-in form. Nobody joins without an officer's invitation.
- A researcher sees every collection, trail, letter and reply. They log letters and replies, and keep the list of institutions.
- Only an officer enters, corrects or removes a collection, and manages people.
- There may be several officers. Each reads every cultural note, and nobody else reads or writes one. Nothing that a researcher is shown depends on a note.
- Only the person who logged a letter or a reply, or an officer, can change it. Nobody logs one in someone else's name.
- Nobody is given a name that reads the same as someone else's.

The record
- No letter or reply is ever erased. A mistake is corrected or struck out, and a reply keeps what it said before.
- A reply is saved as it was sent. Logging or changing one leaves the others alone.
- No reply passes items to its own writer, even if it's set aside or struck out.
- No two replies in a collection have the same writer, date and figures, unless one is struck out. The order and years of their transfers don't tell them apart.
- No letter or reply is given a date before 1492, or one that hasn't begun anywhere in the world.
- No two institutions have the same name, whatever its capitals, and none is given a name that reads the same as another's.

## Other rules that a user would notice
- A reply gives all that's held now, but only the returns and transfers that are new.
- Items that were lost or destroyed stay unexplained, so the institution stays on the list to write to.
- A reply that claims too much is refused, unless it's set aside. It's then kept and flagged, and counts for nothing until someone counts it.
- A reply may have no figures, and may come from an institution that isn't on the trail.
- A reply that repeats another is refused, and the refusal gives the other's number.
- A change is refused if it would stop another reply from adding up, and the refusal names that reply.
- The sum beside a reply's form warns exactly when counting those figures would be refused. It doesn't warn of a repeat or an impossible date.
- Several of a collection's replies can be counted in one step, or set aside in one step, by someone who may change each of them. Either all change or none does, and each records who changed it. One that's that way already is left as it is. The step is refused if one of them isn't as the screen shows it, or has changed since it was selected.
- Items may go back to an earlier institution, which then counts them as received again.
- After a letter, or a reply with no figures, an institution has 60 days before it's due another letter. One whose figures leave items unexplained is due at once. Those that are due are listed first, and then by their counts.
- The app drafts and records letters, but doesn't send them. A logged letter can be struck out, but not edited.
- A letter is drafted from the book as it was when its screen opened. It's redrafted for a name that's typed, until its words have been edited.
- Typing a name that's new adds that institution. An institution can be renamed, but never removed, and an open form follows the new name.
- Two names read the same if they differ only in capitals, spacing, invisible characters or a curly apostrophe. Any that an older book already has are kept.
- An officer who is added by ADMIN_EMAIL is called Preservation Officer, with a number if that's taken.
- A collection can be removed only while it has no letters, replies or notes.
- A count is at most 99,999,999, and a year is 1492 or later.
- A note that's being typed isn't kept on the device, and notes are left out of printouts.
