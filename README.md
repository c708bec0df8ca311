# Correspondence Book

A tribal preservation office's book for tracing a scattered collection. The officer enters a collection from old records. Researchers log each institution's replies: what it holds, has returned and has passed on. Replies that only add up together, such as a loan and its return, are selected under Correspondence and counted in one step. The app draws the trail, marks where the numbers stop adding up, lists whom to write to next, and drafts the letter. The officer also keeps cultural notes, which researchers never see.

    ADMIN_EMAIL=you@example.com ADMIN_PASSWORD=a-long-password stet run

Open the address that it prints, and sign in as that first officer. Set your name under your account, and invite researchers at People. `stet run` prints each invitation's link in place of mailing it. The tests (`stet test --scripts`) need Node 22.15 or later, and Chromium.

NOTES.md has the rules and the open questions. To read the code, start with share/adding_up.stet for what it means to add up, share/trail.stet for the arithmetic, src/state.stet for what's saved and its rules, and src/access.stet for who may do what. The screens are in site/src/.

## What's proved
`stet prove` shows these for every input, taking Stet's store and sign-in on trust.
- In any trail, the items held, returned and unexplained add up to the original count, and none is below zero. No institution passes on, holds or returns more than it received.
- Replies make a trail exactly when they keep the three rules in NOTES.md. So if any order of their transfers would do, it's found. Every save checks that they make one, and refuses otherwise.
- In that trail, each institution holds what its latest reply says, and each reply's returns and transfers are counted once, for the institutions that it names.
- A trail's shortfalls are just the institutions that have items to explain, each with its count, and they add up to the unexplained total.
- Only an officer enters, corrects or removes a collection, or writes or deletes a cultural note.
- No letter or reply is erased, and a reply keeps what it said before. Each is logged in its author's name, and changed only by them or an officer.
- One function can look inside a cultural note, and it refuses anyone but an officer. The seven queries that a researcher may call give the same answers whatever the notes are (src/privacy.stet).

## What's only tested
- That what someone types is what's saved, and that the right replies go into a trail.
- Which reply a refusal names, and the figures that it gives.
- That several replies change together or not at all.
- Everything on the page, including the drawing, the drafted letters, that the sum beside the form agrees with saving, and how shortfalls become the ordered list to write to.
- That a researcher's writes tell them nothing about the notes, and that visitors and people who have left are refused.
- Several people acting at once, screens that are out of date, lost answers and crashes.

Two rules are checked at every change, and tested: only an officer sets someone else's name, and nothing refers to a collection or an institution that isn't in the book.

Nothing checks timing. Open pages refresh after a change, so a researcher who watched the network might tell that something was saved, though not what. Notes aren't encrypted, so whoever can read the server's disk or its backups can read them.

## Stet's parts
The page uses the starter's look, extra/data_table, extra/zoomable, icons, and the dialog, toasts, tabs and combobox widgets. It leaves extra/tree_view, because a trail isn't a tree: items reach an institution from several others, and sometimes go back. On a phone the drawing scrolls in place of extra/zoomable, which would start it too small to read. It leaves menus, since no row has more than three buttons.

## Putting it online
Stet's pages are experimental, and `stet doc KNOWN.pages` lists their known bugs.

For a hosting service, run `stet release --verify --target x86_64-linux-gnu` and then `stet deploy docker`, which adds a Dockerfile and out/backup. Ship everything in out/, and give it these settings. `stet doc DEPLOY BACKUPS` has the rest.
- HOST=0.0.0.0 serves other machines, and PORT is 8080 by default. HOSTS lists the names that people call it by, separated by commas, such as notes.example.com or a router's nas.lan or nas.fritz.box. The server refuses any other, apart from an address or a local name such as localhost.
- STET_BEHIND_PROXY=https says that a proxy in front of it handles TLS. With no proxy, as on a local network, set it to `none`. Passwords and cookies then travel unencrypted.
- DATA is the folder that it saves in, which has to be on a disk that lasts. After the first start, set DATA_THERE=1, so that it won't start empty if that disk is missing. Back it up with `out/backup --from FOLDER --to NEW_FOLDER`, and never with cp.
- The server won't start on a book whose counted replies break the three rules, and its log gives the collection's number. A release from before the second rule could save one. Correct or set aside the reply in that release, and then upgrade. Don't skip the check as the log offers, since the lists would then fail for everyone.
- ADMIN_EMAIL and ADMIN_PASSWORD add the first officer. Use an address that only the officer reads, since its mail can reset the password. If no officer can sign in, a new address adds another. Officers can demote or disable each other.
- SMTP is the mail relay's HOST:PORT, and SMTP_LOGIN is user:password@HOST if it needs a login. MAIL_FROM is the sender's address, and SITE_URL is where a mail's links lead.
