# Correspondence Book

This is a web app for a tribal preservation office that is tracing a scattered collection. An officer enters a collection from old records, with its count and the institution that first received it. Researchers then write to institutions, and log what each one says that it holds, has returned to the tribe and has passed on. The book draws the trail, shows where the numbers stop adding up, and lists whom to write to next. It drafts and records the letters, but it doesn't send them.

Once items are found, an officer asks for them back under Bring home, and records each request's outcome and the handovers that follow. Officers also keep cultural notes, which researchers never see. Everyone can search the book from its first screen.

## Trying it
Start the server from this folder. It saves the book in data/.

    ADMIN_EMAIL=you@example.com ADMIN_PASSWORD=a-long-password stet run

1. Open the address that it prints, and sign in with that email and password. You are the first officer.
2. Press **Enter a collection**. Type `Baskets` for Title, `Harlow Museum` for First received by, and `40` for Number of items. Press **Enter it in the book**. All 40 items start out unexplained.
3. Press **Log a reply**. Type `Harlow Museum` for From, 1 March 2026 for the date, `Ten went to Kell.` for What it says, and `30` for Held there now.
4. Press **Add items passed elsewhere**, and type `Kell College` for Passed to and `10` for How many. Press **Log the reply**.

The collection now shows 0 returned, 30 held and 10 unexplained, out of 40. Under **Write next** it lists Kell College, which has 10 to explain and hasn't been written to yet. The **Write** button on that row drafts the letter.

When you log a later reply, give all that the institution holds now, but only the returns and transfers that are new. To add researchers, invite them at People. With no mail settings, the server prints each invitation's link instead of mailing it.

## What's proved
`stet prove` shows that the following is true for every input. It takes Stet's store, sign-in and JSON on trust, and it doesn't rule out a panic, or a change that's refused because the store is full.

**The numbers add up.** The items held, returned and unexplained come to the original count, and none of them is below zero. No institution holds, returns or passes on more than it received. Replies and handovers are counted only if they keep the three rules in NOTES.md, and any that do keep them are found to add up. An institution holds what its latest counted reply says, less its later handovers, and its count of returned items is the smallest that fits its replies and handovers. The server and the page work out the same accounts.

**The server's lists are right.** Write next has just the institutions with items to explain, each with the right count. Those marked as due come first, and then the larger counts. Bring home has just those with items held or outstanding, with the right counts and open requests. Those with an overdue request come first, and then those that hold the most.

**What's sent is what's saved.** A new collection, letter, reply, request, outcome or handover is saved as it was sent, and so is a reply's correction. None is refused if it keeps the rules and comes from a screen that's up to date. Several replies that are counted, set aside or struck out together all change, or none does. A request is for no more than is held and not yet asked for, and its handovers never come to more than it asked for. Requests, outcomes and renamings change no figure.

**The record is kept, by every route, including any that's added later.** No letter, reply, request, outcome or handover is erased, and a reply keeps what it said before. All correspondence is saved under the account of whoever entered it, and only they or an officer can change a letter or a reply. No institution is removed, and each renaming of one is recorded for good. No reply passes items to its own writer, or has another's writer, date and figures unless one of the two is struck out. No entry is given an impossible date or year. Only an officer can change an old record, a request, a cultural note or someone else's name.

**The cultural notes stay private.** Whatever the notes are, a researcher who reads or writes the book gets the same answers, and the same is saved. That's proved for each way that they can do so today. Writing a note changes nothing else. The compiler also keeps new code outside src/state.stet from reaching a note unless it runs for an officer. The call to sign up always refuses.

**A search lists only entries that match,** each once and up to 50, and counts all of them. Deciding whether a text matches is only tested.

## What's only tested
`stet test --scripts` runs the tests, which need Node 22.15 or later and Chromium. No proof covers what follows.
- The tests read back what the page draws and what its forms send, including the trail, the drafted letters, the sum beside a reply and what becomes of a half-typed one.
- They check the steps that the proofs rely on: which spellings are the same name, when a letter is due, and that an officer's search fetches every note.
- They check the rest of what's shown, such as a refusal's words, the order of a search's results, each institution's totals and the three figures on a collection's card.
- They check what's saved when an old record, an institution or a note is edited, and that an officer can always strike out an outcome or a handover.
- They check that visitors and people who have left are refused, that only officers invite and manage people, and that an officer's invitations end when they leave.
- They try several people acting at once, screens that are out of date, lost answers, crashes, books from earlier releases, a very large book, and typing in a book with 800 institutions.

Three more rules aren't proved, but are checked at every change. An open invitation's sender, if known, is still an officer. Nothing refers to a collection or an institution that isn't in the book. No person or institution is given a name that reads the same as another's.

## Known limits
The book has counts and not items, so a figure can be wrong even though it adds up.
- A later letter that repeats a transfer or a return counts it twice, if it's logged again. The sum beside the form shows what has been counted already.
- A reply's returns first confirm its writer's handovers, so a separate return may be taken for a confirmation. The items left out show as unexplained, until a reply reports the handover too.
- A handover that's dated after the reply that reported it counts twice, with no warning.
- Items that come back to an institution count as received again, so after a loan a figure can be larger than the whole collection.

Names and typed text have limits too.
- A name that's only close to an institution's adds a second one, which can't be removed. So does an old name that Back or a reload puts back after a renaming. The form says when a name is new.
- An entry or a renaming shows its author's present name, and a person's change of name isn't recorded. A researcher can take a name that an officer has given up, or one that only looks like theirs.
- In a search, accents and most punctuation have to match, so "volkerkunde" doesn't find "Völkerkunde", and "88.12" doesn't find "88-12".
- A reload loses a half-typed cultural note, with no warning.

The rest concern the server.
- There's no limit on what one person adds. A flood of entries or renamings can make a collection too large to load or change, and only a backup undoes that.
- If the data folder's journal is cut short, the book opens without its last entries, and only the server's log says so.
- Cultural notes aren't encrypted, so whoever can read the server's disk or its backups can read them. A deleted note can stay on that disk for a day.
- A researcher who watched the network might tell that something was saved, and might guess at a note from the sizes of an officer's search results.
- Stet's pages are experimental, and `stet doc KNOWN.pages` lists their known bugs.

## Putting it online
Run `stet release --verify --target x86_64-linux-gnu` and then `stet deploy docker`, which adds a Dockerfile and out/backup. Ship everything in out/, and give it these settings. `stet doc DEPLOY BACKUPS` has the rest.
- HOST=0.0.0.0 serves other machines, and PORT is 8080 by default. HOSTS lists the names that people call it by, separated by commas. The server refuses any other, apart from an address or a local name such as localhost.
- STET_BEHIND_PROXY=https says that a proxy in front of it handles TLS. With no proxy, as on a local network, set it to `none`. Passwords and cookies then travel unencrypted.
- DATA is the folder that it saves in, which has to be on a disk that lasts. After the first start, set DATA_THERE=1, so that it won't start empty if that disk is missing. Back it up with `out/backup --from FOLDER --to NEW_FOLDER`, and never with cp.
- ADMIN_EMAIL and ADMIN_PASSWORD add the first officer. Use an address that only the officer reads, since its mail can reset the password. Officers can demote or disable each other, and if none can sign in, a new address adds another.
- SMTP is the mail relay's HOST:PORT, and SMTP_LOGIN is user:password@HOST if it needs a login. MAIL_FROM is the sender's address, and SITE_URL is where a mail's links lead.

Back up before you upgrade, since an earlier release may not open a book that a later one has saved. Upgrading withdraws no invitation, and early releases didn't record who sent one. So if an officer was disabled or demoted in the week before, delete the open invitations at People, and send again those that you want.

The server won't start on a book whose counted replies don't add up, which a very early release could save. Its log gives the collection's number. Correct or set aside the reply in the old release, and then upgrade. Don't skip the check as the log offers, since the lists would then fail for everyone.

## Reading the code
NOTES.md has the rules, and AGENTS.md says how to work here. The arithmetic is in share/, starting with adding_up.stet. The server is in src/, where state.stet says what's saved, rules.stet how it may change, and access.stet who may do what. The screens are in site/src/.

The page uses Stet's look, icons, extra/data_table, extra/zoomable, and the dialog, toasts, tabs and combobox widgets. It leaves extra/tree_view, because a trail isn't a tree, and menus, because no entry has more than three buttons. On a phone the drawing scrolls, since extra/zoomable would start it too small to read. An institution's field has combobox's list under its own input, since a named Combobox loses a pick after Back. The search uses neither combobox nor a table, since its results are passages to read.
