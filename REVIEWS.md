# Reviews

## 9 January 2027, at 1f8635c
One bug was found. It's a matter of speed: no wrong figure, lost entry or leaked note was seen.

### The bug
**With several hundred institutions in the book, a letter can hardly be typed.**
- Input: start from the Baskets book in TICKET.md, and add institutions until there are 800, with names such as "Town57 County Historical Society". In Chromium, open the letter to the last one added (`/collections/1/letter?to=800`), and type "Please also check lot 1904.17 for us now" into Letter, key by key.
- Right answer: the words appear as they're typed. All the collections share one list of institutions, none is ever removed, and the office adds each that it writes to or hears of, so hundreds is an ordinary size.
- What it did: the page was frozen for 70 seconds over those 40 keys. In the same book, they took 0.4 s in a letter to the first institution, and 0.7 s in a reply's form.
- "Write a letter", with no addressee, is as slow, in both To and Letter. In another run a key took 0.2 s with 200 institutions, 0.8 s with 400, 3 s with 800 and 7 s with 1,300.

### For the owner to decide
Each of these was seen, and each is as NOTES.md or README.md describes it, or isn't ruled out.
1. **A handover that's left at today's date can count twice.** Harlow holds 40, is asked for 20, and writes on 1 October that it holds 28 and has returned 12. The officer records that handover in January, and leaves the date that the form starts with. The book then has 24 returned and 16 held, with no warning. A reply's date starts blank for a like reason.
2. **A separate return is taken for a confirmation.** After the handover of 12 in Baskets, Harlow writes that it holds 13 and has returned 5 others. The book says that 12 are returned and not 17, and has Harlow explain 5.
3. **The search misses text that looks the same as what's typed,** and says that nothing matches. "lot 1904.99" misses that text with a no-break space, "no. 77.12" misses it across a line break, and "Whitcomb's" misses "Whitcomb’s". Pasted letters often have all three. "istanbul" misses "İstanbul" too.
4. **A figure can be larger than the whole collection,** since items that come back count as received again. In a collection of 40, Harlow passes 40 to Kell twice, and Kell passes back 80 at once. Counted together, those are accepted. So is an earlier reply that Kell held 80, once the 40 have gone there twice.
5. **A researcher can take a name that an officer has given up.** Once the officer changes hers to Marie, Ben can become "Preservation Officer". All his entries then show that name, and the change isn't recorded.
6. **After Back or a reload, a reply's form can have the right words under the wrong writer.** Open Kell's "Log reply", type Orrin over From, fill in the rest and reload. The date, words and figures come back, but From is Kell College again. A notice quotes "Orrin".
7. **Cultural notes are plain text on the server's disk.** A search of the data folder finds their words.
8. **One researcher can fill a collection.** After 53 replies of 60,000 transfers each, sent straight to the server, the next was refused for memory, and none of them can be erased. The book could still be read, and took a small reply.

### What was tried
All of it was on the built server with Chromium, apart from the outages, which were scenes.
- **The numbers:** 2,400 random replies, changes of standing, handovers and strikings in 40 collections, against a separate model of NOTES.md. Every acceptance and refusal agreed, and so did each collection's accounts on the page and its list to write to. Also loops, a trail of 120 institutions, and counts typed as "1,200", "1.200" and "1e3".
- **The search:** Greek, Cherokee, Osage, combining accents, ligatures, markup, a phrase of 500,000 characters, a phone's width, and a restart.
- **The notes:** a visitor's and a researcher's calls, printing, Back after signing out, signing out in another tab, a researcher signing in over an ended session, demotion, and the browser's files afterward.
- **Twice and at once:** eight replies at once, two officers with one request or handover, a repeat across a crash, and a letter, request and handover sent again after two minutes of lost answers.
- **Open forms:** Back and reload, a renaming while a letter is open, and a colleague correcting or striking a selected reply.
- **People:** inviting an address that's taken, deleting someone who has joined, invisible names, and an ADMIN_EMAIL that's a researcher's.

Not tried: guessing at a note from the sizes of an officer's search results, which README.md warns of.

## 9 January 2027, a second review, at b7e5873
Two small bugs were found, both in a reply's form. No wrong total, lost saved entry or note on a researcher's screen was seen. The code is as it was for the review above, and its findings aren't repeated.

### The bugs
Both start from the Baskets book in TICKET.md, in Chromium.

**1. After Back or a reload, a half-typed reply has lost whom its items were passed to.**
- Input: on Baskets, press Kell College's "Log reply". Type the date 1 June 2026, "Two lots went out." and 1 held. Press "Add items passed elsewhere", and type Orrin Gallery, 4 and 1950. Press it again, and type Pell Library, 5 and 1955. Then reload, or follow the link to Institutions and go Back.
- Right answer: all of it is put back or quoted. NOTES.md says that the browser holds the typed text, "and puts it back or quotes it after Back or a reload".
- What it did: the form was empty but for From, and the notice quoted "2026-06-01, Two lots went out., 1, 4, 1950, Pell Library, 5, 1955", one to a line. Orrin Gallery was nowhere on the page, and nothing said that the quotation was incomplete.
- With three transfers, the first two names were lost. Removing a row lost the other rows' names too, and adding a row to a correction lost the name just typed. Every name was quoted if the rows were all added before any was typed in.

**2. An open reply doesn't follow a renaming while its figures are switched off, and then adds the old name as a second institution.**
- Input: Ben opens a new reply from Harlow, of 1 June 2026, with 25 held and 5 passed to Kell College. He unticks "It gives figures". Someone renames Kell College to Kell University. Ben ticks the box again, and logs the reply.
- Right answer: the 5 go to Kell University. NOTES.md says that "an open form follows the new name", and it does if the box stays ticked.
- What it did: the row still said Kell College, now with the hint "This will be added as a new institution." The book then had Kell University with 10 and a new Kell College with 5, which can't be removed.

### For the owner to decide
Each of these was seen, and each is as NOTES.md or README.md describes it, or isn't ruled out.
1. **Disabling an officer leaves their invitations working.** Zoe invites a second address as an officer, and is then disabled. That link still sets a password, and the new account reads the cultural notes. People shows the invitation, but not who sent it.
2. **A guess at a note can be confirmed from the size of an officer's search results,** as README.md warns. A note says "The rattle was buried at Willow Creek in 1880", and the officer leaves a search for "rattle" open. Ben corrects his own reply to "The rattle was buried at" and a guess, and her page fetches the results again by itself. They were 614 bytes for Willow Creek, and 623 and 624 for two wrong guesses of the same length. He would have to watch her network traffic.
3. **A researcher can sign with what looks like the officer's present name.** Ben became "Preservаtion Officer", with a Cyrillic а, and his letter was signed so.
4. **A reload loses a half-typed cultural note without a word.** Keeping it off the device is deliberate, but the page neither asks first nor says so afterward.
5. **A printout of Correspondence leaves out the words of a letter** that hasn't been unfolded.
6. **A reply with many transfers is slow to type in a large book.** With 30 transfers and about 800 institutions, 40 keys took 5 s. It's worth timing again when the first review's bug is mended.

### What was tried
All of it was on the built server, with Chromium for the page.
- **Forms:** transfer rows, requests, handovers and notes through Back and reload, jumping through the history between two collections, and changing a reply whose answer was lost. Also two people correcting one reply or old record, deleting a note that's being edited, double clicks at three speeds, control characters, years such as 2 and 275760, and odd addresses of screens.
- **Names:** renamings under an open correction, including one institution's taking another's old name, and 18 pairs of near spellings, on which the form and the server agreed.
- **Printing:** PDFs of a letter, in dark mode too, of a trail, and of both lists with up to 510 rows. A notice that quoted a note was left out of the printed letter, and went when the session ended.
- **Size and layout:** trails of up to 300 institutions and 792 transfers, which opened within 3 s, and 200 collections with 2,754 rows in Write next. Every row of three long lists could be scrolled to on a phone, a tablet and a desk. Also long names, four locales and four time zones.
- **Accounts:** invitations that were withdrawn, repeated or disabled, a reset link after a change of password, two officers removing each other at once, and calls from another site.
- **Outages and the disk:** searching while offline or with the server down, two servers on one folder, and each data file cut short, altered or missing after a crash. A journal that was cut short opened without its last entries, and the log said so.

Not tried: `out/backup`, a real mail relay, and any browser but Chromium.
