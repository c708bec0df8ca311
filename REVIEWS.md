# Reviews

## 9 January 2027, at 1f8635c
One bug was found. It's a matter of speed: no wrong figure, lost entry or leaked note was seen.

### The bug
**With several hundred institutions in the book, a letter can hardly be typed.**
- Input: start from the Baskets book in TICKET.md, and add institutions until there are 800, with names such as "Town57 County Historical Society". In Chromium, open the letter to the last one added (`/collections/1/letter?to=800`), and type "Please also check lot 1904.17 for us now" into Letter, key by key.
- Right answer: the words appear as they're typed. All the collections share one list of institutions, none is ever removed, and the office adds each that it writes to or hears of, so hundreds is an ordinary size.
- What it did: the page was frozen for 70 seconds over those 40 keys. In the same book, they took 0.4 s in a letter to the first institution, and 0.7 s in a reply's form.
- "Write a letter", with no addressee, is as slow, in both To and Letter. In another run a key took 0.2 s with 200 institutions, 0.8 s with 400, 3 s with 800 and 7 s with 1,300.

### For the owner to decide
Each of these was seen, and each is as NOTES.md or README.md describes it, or isn't ruled out.
1. **A handover that's left at today's date can count twice.** Harlow holds 40, is asked for 20, and writes on 1 October that it holds 28 and has returned 12. The officer records that handover in January, and leaves the date that the form starts with. The book then has 24 returned and 16 held, with no warning. A reply's date starts blank for a like reason.
2. **A separate return is taken for a confirmation.** After the handover of 12 in Baskets, Harlow writes that it holds 13 and has returned 5 others. The book says that 12 are returned and not 17, and has Harlow explain 5.
3. **The search misses text that looks the same as what's typed,** and says that nothing matches. "lot 1904.99" misses that text with a no-break space, "no. 77.12" misses it across a line break, and "Whitcomb's" misses "Whitcomb’s". Pasted letters often have all three. "istanbul" misses "İstanbul" too.
4. **A figure can be larger than the whole collection,** since items that come back count as received again. In a collection of 40, Harlow passes 40 to Kell twice, and Kell passes back 80 at once. Counted together, those are accepted. So is an earlier reply that Kell held 80, once the 40 have gone there twice.
5. **A researcher can take a name that an officer has given up.** Once the officer changes hers to Marie, Ben can become "Preservation Officer". All his entries then show that name, and the change isn't recorded.
6. **After Back or a reload, a reply's form can have the right words under the wrong writer.** Open Kell's "Log reply", type Orrin over From, fill in the rest and reload. The date, words and figures come back, but From is Kell College again. A notice quotes "Orrin".
7. **Cultural notes are plain text on the server's disk.** A search of the data folder finds their words.
8. **One researcher can fill a collection.** After 53 replies of 60,000 transfers each, sent straight to the server, the next was refused for memory, and none of them can be erased. The book could still be read, and took a small reply.

### What was tried
All of it was on the built server with Chromium, apart from the outages, which were scenes.
- **The numbers:** 2,400 random replies, changes of standing, handovers and strikings in 40 collections, against a separate model of NOTES.md. Every acceptance and refusal agreed, and so did each collection's accounts on the page and its list to write to. Also loops, a trail of 120 institutions, and counts typed as "1,200", "1.200" and "1e3".
- **The search:** Greek, Cherokee, Osage, combining accents, ligatures, markup, a phrase of 500,000 characters, a phone's width, and a restart.
- **The notes:** a visitor's and a researcher's calls, printing, Back after signing out, signing out in another tab, a researcher signing in over an ended session, demotion, and the browser's files afterward.
- **Twice and at once:** eight replies at once, two officers with one request or handover, a repeat across a crash, and a letter, request and handover sent again after two minutes of lost answers.
- **Open forms:** Back and reload, a renaming while a letter is open, and a colleague correcting or striking a selected reply.
- **People:** inviting an address that's taken, deleting someone who has joined, invisible names, and an ADMIN_EMAIL that's a researcher's.

Not tried: guessing at a note from the sizes of an officer's search results, which README.md warns of.
