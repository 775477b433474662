# No Rivals in the Thread

A forum for the independent hardware stores in a purchasing group. Owners can talk openly, because two local competitors are never admitted to the same thread.

A coordinator lists the stores, records which pairs are rivals and invites the owners. Owners see titles without authors, and join the threads that no rival has been in. A store that's shut out can start a parallel thread, and the coordinator sees which stores that happens to most. NOTES.md has the rules, and the questions that the brief left open.

## Starting it

    ADMIN_EMAIL=you@example.com ADMIN_PASSWORD=a-long-password stet run --watch

Open http://127.0.0.1:8081 and sign in as that coordinator. Add some stores, and invite an owner from each one's page. `stet run` prints each invitation's link instead of mailing it, and so does a built server with SMTP=log. It needs Node 22.15 or later.

    stet test       # runs the tests, and --scripts adds those that start the built server
    stet prove      # proves the claims
    stet accept     # records the saved types, after they change

## What's proved
These hold for every mutation, including any that's added later. They rely on Stet's store and sign-in.

- No store is inside a thread that its recorded rival is in or has left. The record of who has been in a thread is never erased, and nor is an exclusion.
- Only a store's own owners take it into a thread, and only those inside a thread write in it.
- Only a coordinator changes the stores, their owners or the rivalries, and no change moves an account from one store to another.

These are proved of the functions that decide. That each export calls them with the right user and thread is only tested.

- A store is let in exactly when none of its rivals has been in the thread, and otherwise the refusal is recorded.
- A saved post can be opened only for an owner whose store is inside its thread, and never for a coordinator. The rules also open posts, to check their authors.
- Ending a rivalry leaves the existing threads divided.

## What's only checked or tested
Each change is checked, as it's saved, for these: a post is locked to the thread that it's in, it's never removed, only its author edits it, and only a coordinator rewords a title.

The rest is tested, and nothing about the page is proved.

- That outsiders can't tell who started a thread, who has joined it or whether anyone has written. The tests play a scene with and without the secret, and compare every reply. They don't compare timing, and they leave out the answer to Join, which does tell a store that some rival has been there.
- Rivals pressing Join together, both in simulation and on the built server, as well as crashes, lost replies and screens that are out of date.
- Parallel threads, search, unread posts and the coordinator's figures. Generated stories compare admissions and exclusion counts with a plain model.

Whoever runs the server can read its files, which aren't encrypted.

## Finding your way
- src/ is the server. Start with seating.stet, which decides who gets in, then rules.stet and access.stet. The code calls a store a "shop", since "store" is Stet's database.
- site/ is the page, which starts in site/src/app.stet, and share/ has what both use.
- The page uses Stet's look, data tables, pagination, dialogs, toasts, avatars, relative times and MultiSelect. It leaves out widgets/tabs, since All and Joined filter one list and aren't panels, and SearchableSelect, since a plain select is enough for one group's stores.

## Putting it online
Stet's pages are experimental, and `stet doc KNOWN.pages` lists their known bugs.

For a hosting service, run `stet release --verify --target x86_64-linux-gnu` and then `stet deploy docker`, which adds a Dockerfile and out/backup. Ship everything in out/, and give it these settings. `stet doc DEPLOY BACKUPS` has the rest.
- HOST=0.0.0.0 serves other machines, and PORT is 8080 by default. HOSTS lists the names that people call it by, separated by commas, such as notes.example.com or a router's nas.lan or nas.fritz.box. The server refuses any other, apart from an address or a local name such as localhost.
- STET_BEHIND_PROXY=https says that a proxy in front of it handles TLS. With no proxy, as on a local network, set it to `none`. Passwords and cookies then travel unencrypted.
- DATA is the folder that it saves in, which has to be on a disk that lasts. After the first start, set DATA_THERE=1, so that it won't start empty if that disk is missing. Back it up with `out/backup --from FOLDER --to NEW_FOLDER`, and never with cp.
- ADMIN_EMAIL and ADMIN_PASSWORD add a coordinator. Use an address that's yours, since its mail can reset the password. If no coordinator can sign in, a new address adds another. Coordinators can invite and disable each other.
- SMTP is the mail relay's HOST:PORT, and SMTP_LOGIN is user:password@HOST if it needs a login. MAIL_FROM is the sender's address, and SITE_URL is where a mail's links lead.
