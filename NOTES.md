# Notes

## Open questions about the spec
- Should upgrading withdraw an older book's invitations? Their senders aren't known, so one may be from an officer who was disabled or made a researcher before the upgrade. For now it works until its week is up or another officer is, and README.md says to check People when upgrading.

## Rules that always hold
The numbers
- Items held, returned and unexplained add up to the collection's original count, and none of the three is below zero.
- No institution passes on more than it received. What it holds, has returned and has passed on don't come to more than that either.
- The replies that count are those that stand and give figures. The handovers that count are those that aren't struck out. The server and the page count the same ones.
- An institution holds what its latest counted reply says, less its handovers dated after that reply. Of two replies with one date, the one logged last is the latest.
- A handover counts as returned, once. Taking counted replies by date, a reply's returns first confirm its writer's unconfirmed handovers of that day or earlier, and only the rest are new. The order of entry makes no difference.
- Counted replies and handovers add up exactly when all three of these are so, whatever order they were logged in. Replies that add up together can all be counted, and replies that don't never are.
  1. What each institution holds, has returned and has passed on comes to no more than all that reached it, including what came back. None holds fewer than none.
  2. No earlier reply says that its writer held more than all that reached it.
  3. A loop doesn't supply itself: the transfers can be put in an order in which none is larger than all that had reached its sender before it.
- An institution is on the list to write to exactly when it has items to explain.
- It's in Bring home exactly when it has items held or outstanding.
- A request is for no more than the institution then holds, less what's outstanding there. Its handovers never come to more than it asked for.
- A handover is saved only with a date that the officer gave it.
- Requests and their outcomes change no figure, block no reply, and don't affect when a letter is due.

Who may see and do what
- A visitor sees nothing but the sign-in form. Nobody joins without an officer's invitation.
- Nobody joins by an invitation whose sender has since been disabled or made a researcher. That step also withdraws each unaccepted invitation that they were the last to send, and restoring them brings none back. People who have joined stay.
- A researcher sees every collection, trail, letter, reply, request, outcome and handover. They log letters and replies, and keep the list of institutions.
- Only an officer enters, corrects or removes a collection, and manages people.
- Only an officer enters or strikes out a request, an outcome or a handover, and does so in their own name.
- There may be several officers. Each reads every cultural note, and nobody else reads or writes one. Nothing that a researcher is shown depends on a note.
- Only the person who logged a letter or a reply, or an officer, can change it. Nobody logs one in someone else's name.
- Nobody is given a name that reads the same as someone else's.

The record
- No letter or reply is ever erased. A mistake is corrected or struck out, and a reply keeps what it said before.
- A reply is saved as it was sent. Logging or changing one leaves the others alone.
- No reply passes items to its own writer, even if it's set aside or struck out.
- No two replies in a collection have the same writer, date and figures, unless one is struck out. The order and years of their transfers don't tell them apart.
- No request, outcome or handover is edited or erased. One that's struck out stays so, and counts for nothing. A request isn't struck out while it has a handover that stands.
- No letter, reply, request, outcome or handover is given a date before 1492, or one that hasn't begun anywhere in the world. No outcome or handover is dated before its request.
- Nothing is entered or corrected with a year that hasn't begun anywhere in the world, and no reply with a transfer in a later year than its own, even if it's set aside.
- No institution's name changes, by any route, without a record of the name before, the name after, who did it and when. Nobody can change or remove that record, and a renaming changes no figure.
- No two institutions have the same name, whatever its capitals, and none is given a name that reads the same as another's.

Searching
- A search finds each entry that reads as containing the phrase, and no other. None is listed or counted twice.
- Searching changes nothing in the book.
- Only an officer's search looks through the cultural notes. A researcher's neither lists nor counts them.

## Other rules that a user would notice
- A reply gives all that's held now, but only the returns and transfers that are new.
- The date of a new reply, an outcome or a handover starts blank, and is required. The sum beside a reply's form waits for it. A handover's form asks for the day the items were handed over.
- Items that were lost or destroyed stay unexplained, so the institution stays on the list to write to.
- A reply that claims too much, or doesn't fit with a handover, is refused, unless it's set aside. It's then kept and flagged, and counts for nothing until someone counts it.
- A reply may have no figures, and may come from an institution that isn't on the trail.
- A reply that repeats another is refused, and the refusal gives the other's number.
- A change is refused if it would stop another reply from adding up, and the refusal names that reply.
- A refusal also names the handovers that cause it, by count, date and request: those after the latest reply if too few would be held, and otherwise those that no reply has confirmed. Beyond the latest three, it says how many more there are.
- The sum beside a reply's form warns exactly when counting those figures would be refused. It doesn't warn of a repeat, or of an impossible date or year.
- Several of a collection's replies can be counted in one step, or set aside in one step, by someone who may change each of them. Either all change or none does, and each records who changed it. One that's that way already is left as it is. The step is refused if one of them isn't as the screen shows it, or has changed since it was selected.
- Items may go back to an earlier institution, which then counts them as received again.
- After a letter, or a reply with no figures, an institution has 60 days before it's due another letter. One whose figures leave items unexplained is due at once. Those that are due are listed first, and then by their counts.
- The app drafts and records letters, but doesn't send them. A logged letter can be struck out, but not edited.
- A letter is drafted from the book as it was when its screen opened. It's redrafted for a name that's typed, until its words have been edited.
- A request starts from its row in Bring home, with all that's not yet asked for. Its letter is redrafted for the count that's typed, until its words have been edited.
- A request's 90 days, like a letter's 60, are counted to today's date in UTC. A collection's card gives the number of its overdue requests, and Correspondence marks each as Bring home does.
- A request may be agreed more than once. Declining or withdrawing it leaves its handovers counted.
- Striking out a handover, or the outcome that closed a request, opens the request again unless something else closes it. That's allowed even if more is then outstanding than held, which is flagged.
- Any officer may strike out another's entry. Striking it out again changes nothing. A struck request's outcomes stay visible, and count for nothing.
- An outcome or a handover is refused if its request has changed since the screen showed it, and can then be sent again. Two handovers may have the same date and count.
- Typing a name that's new adds that institution. Anyone can rename an institution, but none is removed, and an open form follows the new name. A reply's transfers wait to do so while its figures are switched off.
- Any change to the saved name is a renaming, even of capitals alone, or back to an earlier name. A former name is free to be used again. Renamings from before they were recorded aren't known.
- Institutions shows each former name once, unless it's the present one, and its search finds them. An institution's dialog lists its renamings, oldest first. The drawing, the lists to write to and drafted letters use only the present name.
- A collection's Correspondence lists the renamings, oldest first, of every institution that its old record, letters or replies mention. That includes what's struck out, and what a reply said before it was corrected.
- A renaming is kept under its maker's account, and is shown with their present name, as a reply is.
- Two names read the same if they differ only in capitals, spacing, invisible characters or a curly apostrophe. Any that an older book already has are kept.
- An older invitation, whose sender isn't known, is withdrawn when any officer is disabled or made a researcher. Someone who is only invited to be one doesn't count, since they can't have sent it.
- An officer who is added by ADMIN_EMAIL is called Preservation Officer, with a number if that's taken.
- A collection can be removed only while it has no letters, replies or notes.
- A count is at most 99,999,999, and a year is 1492 or later, or blank. A year that's too late is refused at its own field.
- A year that's too late in an older book stays until it's corrected, and a drafted letter quotes it. Its reply can be counted, set aside or struck out, and its collection takes new replies. Any correction of that reply or old record has to mend it.
- There's no limit on what one person adds.
- A half-typed reply isn't saved as a draft, since the office's computers are shared. The browser does hold the typed text until its writer signs out, and puts it back or quotes it after Back or a reload. That includes every name in the form, typed or picked, however its rows were added or removed, and in a correction too. A text that was in several fields is quoted once.
- A note that's being typed isn't kept on the device, and notes are left out of printouts.
- The search on Collections looks through each old record's title and source, which are one entry, and the words of each letter, reply, request, outcome, handover and cultural note. It doesn't look at names, dates, figures or renamings, or at what an entry said before it was corrected.
- An entry matches if its text contains the phrase, whatever the capitals, so STRASSE finds Straße. Spaces at the phrase's ends are ignored. It can't run from a title into its source.
- In both the phrase and the text, a run of white space reads as one space, ‘ ’ “ ” read as straight marks, and an en dash or a no-break or typeset hyphen (U+2010) reads as a hyphen. Soft hyphens and zero-width spaces (U+200B, U+2060 and U+FEFF) are ignored, and a phrase with nothing else but white space is blank. Accents and other punctuation have to match. A result shows the words as they were written.
- What's set aside or struck out is found, and marked so. So is an outcome whose request is struck out.
- A search says how many entries match, and lists the first 50, each with the words around its first match and a link to its tab. A blank one shows the cards.
- Results go by collection, in the order entered. Within one, the old record is first, and then the most recently added, whatever their dates. Correcting an entry doesn't move it. A note from before there was a search counts as added when it had last been written.
- A phrase may quote a note, so it isn't put in the page's address or kept on the device. A printout of results leaves out the notes, the box and the count.
