# Notes

## Open questions about the spec
- **What about items that an institution says were lost or destroyed?** The brief has three kinds: held, returned and unexplained. So these stay unexplained, and the institution stays on the list to write to.
- **What about a reply that claims more than reached the institution?** Counting it would break the brief's rules, but it's evidence. It's refused, unless the researcher chooses to set it aside. It's then kept and flagged, and counts for nothing until it fits and someone counts it.
- **Is there only one officer?** An officer can appoint another, such as a deputy or a successor. Every officer reads every cultural note.

## Rules that always hold
The numbers
- Items held, returned and unexplained add up to the collection's original count, and none of the three is below zero.
- No institution passes on more than it received. What it holds, has returned and has passed on don't come to more than that either.
- Items that go round a loop of institutions had to reach that loop first.
- An institution is on the list to write to exactly when it has items to explain.

Who may see and do what
- A visitor sees nothing but the sign-in form. Nobody joins without an officer's invitation.
- A researcher sees every collection, trail, letter and reply. They log letters and replies, and keep the list of institutions.
- Only an officer enters, corrects or removes a collection, and manages people.
- Only an officer reads or writes cultural notes. Nothing that a researcher is shown depends on one.
- Only the person who logged a letter or a reply, or an officer, can change it. Nobody logs one in someone else's name.

The record
- No letter or reply is ever erased. A mistake is corrected or struck out, and a reply keeps what it said before.
- No two institutions have the same name, whatever its capitals.

## Other rules that a user would notice
- A reply gives all that's held now, but only the returns and transfers that are new. The reply with the latest date says what's held, whichever was logged first.
- A reply may have no figures, and may come from an institution that isn't on the trail.
- A reply with the same writer, date and figures as another is refused as a repeat, unless that one is struck out.
- A change is refused if it would stop another reply from adding up, and the refusal names that reply.
- Items may go back to an earlier institution, which then counts them as received again. None passes items to itself.
- A letter or a reply can't have a date that hasn't begun anywhere in the world.
- After a letter, or a reply with no figures, an institution has 60 days before it's due another letter. One whose figures leave items unexplained is due at once. Those that are due are listed first, and then by their counts.
- The app drafts and records letters, but doesn't send them. A logged letter can be struck out, but not edited.
- Typing a name that's new adds that institution. An institution can be renamed, but never removed.
- A collection can be removed only while it has no letters, replies or notes.
- A count is at most 99,999,999, and a year is 1492 or later.
- A note that's being typed isn't kept on the device, and notes are left out of printouts.
