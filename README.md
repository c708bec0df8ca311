# Correspondence Book

A tribal preservation office's book for tracing a scattered collection. The officer enters a collection from old records. Researchers log each institution's replies: what it holds, has returned and has passed on. Replies that only add up together, such as a loan and its return, are selected under Correspondence and counted in one step. The app draws the trail, marks where the numbers stop adding up, lists whom to write to next, and drafts the letter. Anyone can rename an institution, and each renaming stays on record. The officer also keeps cultural notes, which researchers never see.

Bring home lists the institutions that hold items. From there an officer asks for them back, and records each request's outcome and handovers. A handover counts as returned at once. When the institution later writes that it returned items, those first confirm its handovers, and only the rest are new. The book has counts and not items, so **a separate return may be taken for a confirmation.** The items that it leaves out then show as unexplained, until a reply reports the handover too.

The box on Collections finds a phrase in any old record or correspondence, and for an officer in the cultural notes too. It sees through capitals, spacing, line breaks, curly quotation marks, en dashes and soft hyphens. **Accents and other punctuation have to match,** so "volkerkunde" doesn't find "Völkerkunde", nor "88.12" "88-12".

    ADMIN_EMAIL=you@example.com ADMIN_PASSWORD=a-long-password stet run

Open the address that it prints, and sign in as that first officer. Set your name under your account, and invite researchers at People. `stet run` prints each invitation's link in place of mailing it. The tests (`stet test --scripts`) need Node 22.15 or later, and Chromium.

NOTES.md has the rules and the open questions. To read the code, start with share/adding_up.stet for what it means to add up, share/trail.stet and share/handovers.stet for the arithmetic, src/state.stet for what's saved and its rules, and src/access.stet for who may do what. The screens are in site/src/.

## What can still leave the book wrong
- A separate return may be taken for a confirmation, as above. A handover that's given a date after the reply that reported it counts twice, with no warning.
- Items that come back count as received again, so after a loan a figure can be larger than the whole collection.
- A name that's only close to an institution's adds a second one, which can't be removed. So does an old name that Back or a reload puts back after a renaming. The form says when a name is new.
- An entry shows its author's present name, and a change of name isn't recorded. A researcher can take a name that an officer has given up, or one that only looks like theirs.
- A reload loses a half-typed cultural note, with no warning.
- One person can fill a collection until it's too large to change, and only a backup undoes that.
- If the data folder's journal is cut short, the book opens without its last entries, and only the server's log says so.

## What's proved
`stet prove` shows these for every input, taking Stet's store, sign-in and JSON on trust. A proof covers the calls that return, so it doesn't rule out a panic, or the store's refusing a change when it's full. Forms name institutions, and which spellings count as the same name is only tested.

The numbers
- The replies that count are just those that stand and give figures, each once, in the order logged. The handovers that count are just those that aren't struck out. The server and the page pick the same ones, and get the same accounts from them (share/counting.stet).
- They add up exactly when they keep the three rules in NOTES.md, whatever order their transfers were entered in. Every save checks that they add up, and is refused otherwise.
- Each institution holds what its latest counted reply says, less its later handovers. Each transfer is counted once, for the institutions that it names.
- No institution passes on, holds or returns more than it received. Items that come back count as received again. So once a loan has come back, a transfer can be larger than the whole collection, and so can what an earlier reply says was held.
- An institution's count of returned items is the smallest that fits its replies, its handovers and their dates. So a handover that a reply confirms is counted once. The count is too low if a separate return is taken for a confirmation, and too high if a handover is dated after the reply that reported it. With no handovers, it's just what the replies say.
- The items held, returned and unexplained add up to the original count, and none is below zero.
- Both lists to write to, as the server sends them, have an institution once for each collection in which it has items to explain, and never otherwise. Each row has the right count, title and name. Those marked as due come first, and then the larger counts. Working out which are due is only tested.
- The page's check of a reply that isn't counted yet passes exactly when the collection would add up with it. Reading that reply from the form is only tested.

What's saved (src/reply_promises.stet)
- A reply is saved as it was sent, under its sender's account. Nothing else changes, except that new institutions are added.
- A reply is refused only for a blank name, an impossible date or year, a transfer to its own writer, repeating another, or not adding up.
- Both of those hold for a correction too, by someone who may make it, from a screen that's up to date. What the correction's form starts with is only tested.
- Counting, setting aside or striking out several replies changes all of them or none, records who did it, and changes nothing else. It's accepted exactly when each is as the screen showed it and is that person's to change, any that's being set aside has figures, none becomes a repeat, and the collection then adds up.
- A valid letter or new collection is accepted, and saved as it was sent.
- A correction is never accepted with a year that's too late, even one that an older book already had.

Requests (src/request_promises.stet and src/holdings.stet)
- A request is accepted exactly when its collection and institution are in the book, its date is possible, and it's for no more than is held there less what's outstanding. It's saved as it was sent.
- An outcome or a handover is accepted only on an open request, and a handover only for what's outstanding or less. It's saved as it was sent. One with a proper date, from a screen that's up to date, is otherwise refused only if the collection wouldn't add up.
- Entering a request or an outcome doesn't change what's held, returned or unexplained.
- Both Bring home lists, as the server sends them, have an institution once for each collection in which it has items held or outstanding, and never otherwise. Each row has the right counts, title and name, and just its open requests, with what's outstanding on each and whether it's overdue. Rows with an overdue request come first, and then the most held. Each collection is sent with the right number of overdue requests.

Renamings (src/renamings.stet)
- Editing an institution changes nothing but that institution and the record of renamings, so it changes no figure.
- The server sends a collection with every renaming of the institutions that it mentions and no others, in the order recorded, each with the recorded names, person and time.

Searching (src/search_promises.stet)
- Each result that the server sends is an entry whose present words have the phrase, and none is listed twice. The count is the number of such entries, and that many are listed, up to 50. Deciding whether a text has the phrase is only tested, and so are the words shown around it.
- An officer's search keeps the same rules for the cultural notes that it has fetched. That it fetches all of them, each under the right collection, is only tested.
- A search can't change the book, since the compiler lets a query only read it.

For every route, including any that's added later (src/state.stet, where each is also checked at every change)
- No reply passes items to its own writer, or repeats another unless one is struck out. No letter or reply is given a date before 1492, or one that hasn't begun anywhere.
- No collection or reply is entered or changed to have a year that hasn't begun anywhere, and no reply to have a transfer in a later year than its own. An older reply with such a year can still be counted, set aside or struck out.
- Each change to an institution's name adds a record of both names, the account that made it and the time. No such record is added otherwise, and none is changed or removed.
- No letter or reply is erased, and a reply keeps what it said before. Each is logged under its author's account, and changed only by them or an officer. That doesn't cover the names that are shown on it, since people and institutions can be renamed. A person's change of name isn't recorded.
- Only an officer enters or strikes out a request, an outcome or a handover, and it's recorded under their account, with the time. None is edited, erased or restored. Their dates follow the rule for letters, and none is before its request's.
- A request's handovers never come to more than it asked for, and one that's struck out has none that stands.
- Only an officer enters, corrects or removes a collection, writes or deletes a cultural note, or sets someone else's name. No institution is removed.

Who gets in, and the cultural notes
- The sign-up call always refuses. That an invitation comes only from an officer, and lets in only its addressee, is left to Stet and to tests.
- Outside src/state.stet, code can't read, count or look for a note unless it's running for an officer. The compiler checks that, so it covers a new query or mutation too.
- Whatever the notes are, a researcher who reads or writes the book gets the same answers and refusals, and the same is saved. That's proved for each of today's ten queries and nine writes, and a new one has to be added to src/privacy.stet by hand.
- Only src/notes.stet can open a note, and its three mutations change nothing but notes. It hands their words to src/search.stet for an officer's search. An officer's other calls may count the notes, as removing a collection does.

## What's only tested
- Everything that's drawn on the page or read from its forms, including the drawing, the drafted letters and the figures in the sum beside a form.
- That a reply, an outcome or a handover is saved only with a date that was typed for it (src/given_dates.tests).
- The order of a search's results, and so which are the first 50, and their marks, names and dates. src/search.tests compares the order with a plain model's, and src/phrases.tests does the same for where a phrase is found.
- When an institution is due another letter.
- The three figures on a collection's card, beyond their adding up to its count.
- Each institution's totals over all the collections, and the rest of what's sent for display, such as letters, signatures, a reply's history, requests and their progress, and the former names and renamings on the Institutions screen.
- What's saved when a collection is corrected, or an institution or a note is edited.
- Which names read the same, and telling apart two such institutions in an older book.
- That a book can still be read when it's larger than one request's memory (test/large_book.mjs).
- That a half-typed reply is put back or quoted after Back or a reload (src/half_typed.tests).
- That typing keeps up in each form, in a book with 800 institutions (test/typing_speed.mjs).
- That an officer can always strike out an outcome or a handover.
- Which reply, handover or year a refusal names, and the figures that it gives.
- That disabling or demoting an officer withdraws their invitations, and any whose sender isn't known, and no others (src/invitations.tests).
- That books from before invitations had senders, from before the search, from before requests, and from before renamings and years were checked, still open (src/older_book.tests).
- That visitors and people who have left are refused, and that only an officer manages people.
- Several people acting at once, lost answers and crashes, and that a form from a screen that's out of date is refused.

Three rules are checked at every change, and tested: an open invitation's last sender, if that's known, is still an officer and isn't disabled; nothing refers to a collection or an institution that isn't in the book; and no person or institution is given a name that reads the same as another's. A name that's only close to another, as with a full stop or a Cyrillic а, is allowed.

There's no limit on what one person adds, since everyone is invited and an officer can shut them out. A flood of entries can leave a collection too large to change, and only a backup undoes it. The same goes for a flood of renamings, which the Institutions screen, the letter form and each collection that mentions that institution have to load.

Nothing checks timing. Open pages refresh after a change, so a researcher who watched the network might tell that something was saved, though not what. An officer's search results are compressed, and may have a note's words beside a researcher's, so one who watched their sizes over many changes might guess at the note. Notes aren't encrypted, so whoever can read the server's disk or its backups can read them. A deleted note can stay on that disk for a day.

## Stet's parts
The page uses the starter's look, extra/data_table, extra/zoomable, icons, and the dialog, toasts, tabs and combobox widgets. An institution's field has combobox's list under an input of its own, since a Combobox with a name loses a pick after Back. It leaves extra/tree_view, because a trail isn't a tree: items reach an institution from several others, and sometimes go back. On a phone the drawing scrolls in place of extra/zoomable, which would start it too small to read. It leaves menus, since no reply or request has more than three buttons. The search leaves combobox and extra/data_table, since its results are passages to read in a fixed order, and not choices or columns.

## Putting it online
Stet's pages are experimental, and `stet doc KNOWN.pages` lists their known bugs.

For a hosting service, run `stet release --verify --target x86_64-linux-gnu` and then `stet deploy docker`, which adds a Dockerfile and out/backup. Ship everything in out/, and give it these settings. `stet doc DEPLOY BACKUPS` has the rest.
- HOST=0.0.0.0 serves other machines, and PORT is 8080 by default. HOSTS lists the names that people call it by, separated by commas, such as notes.example.com or a router's nas.lan or nas.fritz.box. The server refuses any other, apart from an address or a local name such as localhost.
- STET_BEHIND_PROXY=https says that a proxy in front of it handles TLS. With no proxy, as on a local network, set it to `none`. Passwords and cookies then travel unencrypted.
- DATA is the folder that it saves in, which has to be on a disk that lasts. After the first start, set DATA_THERE=1, so that it won't start empty if that disk is missing. Back it up with `out/backup --from FOLDER --to NEW_FOLDER`, and never with cp.
- The server won't start on a book whose counted replies break the three rules, and its log gives the collection's number. A release from before the second rule could save one. Correct or set aside the reply in that release, and then upgrade. Don't skip the check as the log offers, since the lists would then fail for everyone. Nor will it start on a book with a repeated reply or a transfer to oneself, though every release has refused those.
- Once a renaming has been recorded, a release from before that record won't start on the book. A release from before requests refuses what this one has saved, one from before the search refuses its cultural notes, and one from before invitations had senders refuses those, so back up before you upgrade.
- An earlier release didn't record who sent an invitation, and upgrading withdraws none. If an officer was disabled or made a researcher in the week before you upgrade, delete the open invitations at People, and send again those that you want.
- ADMIN_EMAIL and ADMIN_PASSWORD add the first officer. Use an address that only the officer reads, since its mail can reset the password. If no officer can sign in, a new address adds another. Officers can demote or disable each other, which withdraws the invitations that the other was the last to send.
- SMTP is the mail relay's HOST:PORT, and SMTP_LOGIN is user:password@HOST if it needs a login. MAIL_FROM is the sender's address, and SITE_URL is where a mail's links lead.
