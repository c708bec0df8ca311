# Notes

## Open questions about the spec
There are none.

## Rules that always hold
The numbers
- Items held, returned and unexplained add up to the collection's original count, and none of the three is below zero.
- The replies that count are those that stand and give figures. The handovers that count are those that aren't struck out. The server and the page count the same ones.
- An institution holds what its latest counted reply says, less its handovers dated after that reply. Of two replies with one date, the one logged last is the latest.
- A handover counts as returned, once. Taking counted replies by date, a reply's returns first confirm its writer's unconfirmed handovers of that day or earlier, and only the rest are new. The order of entry makes no difference.
- Replies and handovers add up exactly when all three of these are so, whatever order they were logged in. Those that add up together can all be counted, and those that don't never are.
  1. What each institution holds, has returned and has passed on comes to no more than all that reached it, including what came back. None holds fewer than none.
  2. No earlier reply says that its writer held more than all that reached it.
  3. A loop doesn't supply itself: the transfers can be put in an order in which none is larger than all that had reached its sender before it.
- An institution is on the list to write to exactly when it has items to explain, and in Bring home exactly when it has items held or outstanding.
- A request is for no more than the institution then holds, less what's outstanding there. Its handovers never come to more than it asked for.
- Requests, their outcomes and renamings change no figure. A request or an outcome blocks no reply, and doesn't affect when a letter is due.

Who may see and do what
- A visitor sees nothing but the sign-in form. Nobody joins without an officer's invitation.
- Nobody joins by an invitation whose last sender has since been disabled or made a researcher. That step withdraws it, and restoring them doesn't bring it back.
- A researcher sees every collection, trail, letter, reply, request, outcome and handover. They log letters and replies, and keep the list of institutions.
- Only an officer manages people, enters, corrects or removes a collection, and enters or strikes out a request, an outcome or a handover. Those three are in the officer's own name.
- There may be several officers. Each reads every cultural note, and nobody else reads or writes one. Nothing that a researcher is shown depends on a note, not even a search's count.
- Only the person who logged a letter or a reply, or an officer, can change it. Nobody logs one in someone else's name.
- No person is given a name that reads the same as another person's, and no institution one that reads the same as another institution's. No two institutions have the same name, whatever its capitals.

The record
- No letter, reply, request, outcome or handover is ever erased, and no institution is removed. A mistake is struck out. Only a reply can be corrected, and it keeps what it said before.
- A reply is saved as it was sent. Logging or changing one leaves the others alone.
- No reply passes items to its own writer, even if it's set aside or struck out.
- No two replies in a collection have the same writer, date and figures, unless one is struck out. The order and years of their transfers don't tell them apart.
- A request, an outcome or a handover that's struck out stays so, and counts for nothing. A request isn't struck out while it has a handover that stands.
- A reply, an outcome or a handover is saved only with a date that someone gave it, so the form for a new one starts with the date blank.
- Nothing is entered or corrected with a date or a year that's before 1492, or hasn't begun anywhere in the world. No outcome or handover is dated before its request, and no reply is logged or corrected with a transfer in a later year than its own, even if it's set aside.
- No institution's name changes, by any route, without a record of the name before, the name after, who did it and when. Nobody can change or remove that record.
- A search finds each entry that reads as containing the phrase, once, and no other. It changes nothing in the book.

## Other rules that a user would notice
Collections and replies
- A collection can be removed only while it has no letters, replies or notes.
- A count is at most 99,999,999. A year may be left blank, and one that's too late is refused at its own field.
- A year that's too late in an older book stays until its reply or old record is corrected, and any correction has to mend it. Until then a drafted letter quotes it, its reply can be counted, set aside or struck out, and its collection takes new replies.
- A reply may have no figures, and may come from an institution that isn't on the trail.
- Items that were lost or destroyed stay unexplained, so the institution stays on the list to write to.
- A reply that doesn't add up is refused, unless it's set aside. It's then kept and flagged, and counts for nothing until someone counts it.
- A refusal names the reply that would be repeated, or would no longer add up. It also names the handovers that cause it, by count, date and request: those after the latest reply if too few would be held, and otherwise those that no reply has confirmed. Beyond the latest three, it says how many more there are.
- The sum beside a reply's form waits for the date, and then warns exactly when counting those figures would be refused. It doesn't warn of a repeat, or of an impossible date or year.
- Several of a collection's replies can be counted in one step, or set aside in one step, by someone who may change each of them. Either all change or none does, and each records who changed it. One that's that way already is left as it is. The step is refused if one of them isn't as the screen shows it, or has changed since it was selected.
- A half-typed reply or correction isn't saved as a draft, since the office's computers are shared. The browser holds its text, with every name that was typed or picked, until its writer signs out, and puts it back or quotes it after Back or a reload. A text that was in several fields is quoted once.

Letters and requests
- After a letter, or a reply with no figures, an institution has 60 days before it's due another letter. One whose figures leave items unexplained is due at once.
- An open request is overdue once more than 90 days have passed since its letter, and since its latest agreement or handover. A collection's card gives the number of those, and Bring home and Correspondence mark each. The 60 days and the 90 are both counted to today's date in UTC.
- A letter is drafted from the book as it was when its screen opened. Until its words have been edited, it's redrafted for the name that's typed, and a request's letter for the count.
- A request starts from its row in Bring home, with all that's not yet asked for. It may be agreed more than once, and declining or withdrawing it leaves its handovers counted.
- A handover's date is the day the items were handed over. Two handovers may have the same date and count.
- An outcome or a handover is refused if its request has changed since the screen showed it, and can then be sent again.
- Any officer may strike out another's entry, and striking it out again changes nothing. A struck request's outcomes stay visible, and count for nothing.
- Striking out a handover, or the outcome that closed a request, opens the request again unless something else closes it. That's allowed even if more is then outstanding than held, which is flagged.

Names and people
- Two names read the same if they differ only in capitals, spacing, invisible characters or a curly apostrophe. An older book may have two that do.
- Typing a name that's new adds that institution. An open form follows a renaming, though a reply's transfers wait to do so while its figures are switched off.
- Any change to an institution's saved name is a renaming, even of capitals alone, or back to an earlier name. A former name is free to be used again, and no drawing, list to write to or drafted letter shows it.
- Institutions shows each former name once, unless it's the present one, and its search finds them. An institution's dialog lists its renamings, oldest first. So does a collection's Correspondence, for every institution that its old record, letters or replies mention, even in what's struck out or has been corrected.
- An invitation from before senders were recorded is withdrawn when any officer who has joined is disabled or made a researcher.
- An officer who is added by ADMIN_EMAIL is called Preservation Officer, with a number if that's taken.

Searching and notes
- The search looks through each old record's title and source, which are one entry, and the present words of each letter, reply, request, outcome, handover and cultural note. It doesn't look at names, dates, figures or renamings, and a phrase can't run from a title into its source.
- Capitals are ignored, so STRASSE finds Straße, and so are spaces at the phrase's ends. In both the phrase and the text, a run of white space reads as one space, ‘ ’ “ ” read as straight marks, and an en dash or a no-break or typeset hyphen (U+2010) reads as a hyphen. Soft hyphens and zero-width spaces (U+200B, U+2060 and U+FEFF) are ignored. A phrase that's then blank shows the cards.
- A search says how many entries match, and lists the first 50, each with a link to its tab and the words around its first match, as they were written. What's set aside or struck out is marked so, as is an outcome whose request is struck out.
- Results go by collection, in the order entered. Within one, the old record is first, and then the most recently added, whatever their dates. Correcting an entry doesn't move it. A note from before there was a search counts as added when it had last been written.
- Neither a note that's being typed nor a search's phrase, which may quote one, is kept on the device or put in the page's address. Printouts leave out the notes, and a search's box and count.
