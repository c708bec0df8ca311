# Notes

## Open questions about the spec
- **What about items that an institution says were lost or destroyed?** The brief has three kinds: held, returned and unexplained. So these stay unexplained, and the institution stays on the list to write to.
- **What about a reply that claims more than reached the institution?** Counting it would break the brief's rules, but it's evidence. It's refused, unless the researcher chooses to set it aside. It's then kept and flagged, and counts for nothing until it fits and someone counts it.
- **Is there only one officer?** An officer can appoint another, such as a deputy or a successor. Every officer reads every cultural note.

## Rules that always hold
The numbers
- Items held, returned and unexplained add up to the collection's original count, and none of the three is below zero.
- No institution passes on more than it received. What it holds, has returned and has passed on don't come to more than that either.
- Items that go round a loop of institutions had to reach that loop first.
- An institution is on the list to write to exactly when it has items to explain.

Who may see and do what
- A visitor sees nothing but the sign-in form. Nobody joins without an officer's invitation.
- A researcher sees every collection, trail, letter and reply. They log letters and replies, and keep the list of institutions.
- Only an officer enters, corrects or removes a collection, and manages people.
- Only an officer reads or writes cultural notes. Nothing that a researcher is shown depends on one.
- Only the person who logged a letter or a reply, or an officer, can change it. Nobody logs one in someone else's name.

The record
- No letter or reply is ever erased. A mistake is corrected or struck out, and a reply keeps what it said before.
- No two institutions have the same name, whatever its capitals.
