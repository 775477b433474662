# No Rivals in the Thread

This is a forum for the independent hardware stores in a purchasing group. Their owners can talk openly, because two local competitors are never admitted to the same thread.

A coordinator lists the stores, records which pairs are rivals and invites the owners. Owners see titles without authors, and can join any thread that none of their rivals has been in. A store that's shut out can start a parallel thread on the subject, and the coordinator sees which stores that happens to most. Each owner is also mailed a summary of their news. NOTES.md has the rules and the known limits.

## Trying it
You need Stet, and Node 22.15 or later. Start the server in this folder, and wait until it prints "Open http://127.0.0.1:8081".

    ADMIN_EMAIL=olga@example.com ADMIN_PASSWORD=a-long-password stet run --watch

1. Open http://127.0.0.1:8081, and sign in as olga@example.com with `a-long-password`. Olga is the coordinator.
2. Under **Stores**, press **Add a store**, and add Alder in the town of Lee. On the page that opens, press **Invite an owner**, and invite Ann at ann@example.com.
3. Add Birch in Lee in the same way, but type Alder in **Rivals** and pick "Alder, Lee" from the list. Invite Bo at bo@example.com.
4. Add Cedar in Lee with no rivals, and invite Cy at cy@example.com.
5. The server prints each invitation instead of mailing it, on lines that begin with `mail:`. Open each of the three links, which begin with `http://127.0.0.1:8080/reset#`, and set the password to `a-long-password`. After the last one, press **Sign in with it**, which signs Olga out.
6. Go back to http://127.0.0.1:8081, and sign in as ann@example.com. Press **Start a thread**, give it the title "Weekend pay" and a first post, and press **Start thread**.
7. Sign out, and sign in as bo@example.com. Open "Weekend pay" and press **Join**. Bo is told "A rival got here first", and can't read it.
8. Write a first post in the form below that, and press **Start parallel thread**. Bo is now inside thread 2 on the same subject.
9. Sign out, and sign in as cy@example.com. Open "Weekend pay" and press **Join**. Cy gets in, reads Ann's post, and is asked for advice in thread 2.
10. Sign out, sign in as olga@example.com, and open **Exclusions**. The report says that Birch has been shut out once, and that one parallel thread was started.

A line that's only a link to a post is shown as a quotation, and a post's **Quote** button adds such a link. A link that's copied with port 8081 stays as typed, since that port is only for development, and the server's own is 8080.

Ctrl-C stops the server. It saves in the folder data/, so remove that to start afresh.

## What's proved
These hold for every change that the server can make, including any that's added later:
- No store is inside a thread that its recorded rival has been in. Once a rivalry has ended, that goes for the threads that were started before it ended.
- A store enters a thread only by its owners' choice, or by being put back where a rivalry took it out.
- Only the owners of a store that's inside a thread write in it, and only a post's author edits it.
- Only a coordinator changes the stores, their owners, the rivalries or a title, and an account never moves to another store.

These hold for the calls that the server has today:
- Join admits a store exactly when none of its rivals has been in the thread, and otherwise records the refusal. Reading, replying and leaving work for just the owners of a store that's inside.
- The board, its search, a thread's page, the requests for advice and a summary's lines don't depend on which other stores have been in a thread that the reader isn't inside, or on what was said there. The exceptions are that a refused store can see whether it's still blocked, and one that's taken out is told so. The coordinator's report depends on nothing inside a thread but the refusals.
- A quotation goes only to a reader who is inside the quoted thread, and has that post's own words and author.
- Erasing a rivalry that has just been recorded leaves every store's place in every thread as it was.

The proofs rely on Stet's store and sign-in, and say nothing of timing or of a call that panics. Nothing about the page is proved. Those about secrets leave out the list of people, what a change answers, and what's saved when a thread is started or joined.

## What's only tested
A few rules are checked as each change is saved, and not proved. For instance, nobody is both an owner and a coordinator, and a disabled coordinator has no invitation waiting.

The rest is tested, by scenes that run the real page and server, and by comparing generated stories with plain models:
- The tests cover what each screen shows and promises, what a search finds, unread posts, the report's figures and which links become quotations.
- They cover invitations, that a coordinator's changes go through as chosen, who may start a parallel thread, that no store is listed twice, and what a summary says and when it goes.
- They play scenes with and without a secret, and compare what an outsider is sent, including the answers to changes.
- They try rivals who press Join together, as well as crashes, lost replies and a mail relay that's down.

`stet prove` runs the proofs, and `stet test --scripts` runs the tests. AGENTS.md says where things are in the code.

## Putting it online
Stet's web pages are still experimental. The server runs on one machine, and whoever runs it can read its files, which aren't encrypted.

1. Run `stet release --target x86_64-linux-gnu`, which proves, tests and builds the program for a Linux server. Copy everything in out/ to that machine.
2. Put a proxy in front of it that handles TLS, and passes requests on to the server's port with their Host header unchanged.
3. Have your service manager or host run out/main with the settings below, as environment variables. It answers at /healthz once it's up.

| Setting | What it's for |
|-|-|
| HOST, PORT | It listens on 127.0.0.1 and port 8080 unless you set these. HOST=0.0.0.0 serves other machines. |
| HOSTS | This lists the names that people call it by, separated by commas. It refuses any other, apart from an address or a local name such as localhost. |
| STET_BEHIND_PROXY | Set this to `https` behind the proxy. With no proxy, as on a local network, set it to `none`, and passwords and cookies then travel unencrypted. |
| DATA, DATA_THERE | DATA is the folder that it saves in, which has to be on a disk that lasts. After the first start, set DATA_THERE=1, so that it won't start empty if that disk is missing. |
| ADMIN_EMAIL, ADMIN_PASSWORD | These add the first coordinator. Use an address that's yours, since its mail can reset the password. If no coordinator can sign in, a new address adds another. |
| SMTP, SMTP_LOGIN, MAIL_FROM | SMTP is the mail relay's HOST:PORT, SMTP_LOGIN is user:password@HOST if it needs a login, and MAIL_FROM is the sender's address. Nobody can be invited until mail is set up. On your own machine, SMTP=log prints it instead. |
| SITE_URL | Mail needs this too. It's where a mail's links lead, such as https://forum.example.com. A link to a post is quoted if it has this address or a name in HOSTS, so list the old name there if the site moves. |
| SUMMARY_HOUR, SUMMARY_MINUTE, SUMMARY_ZONE | These say when summaries go, which is 7:00 UTC by default. The zone is a name such as America/Chicago. A wrong value stops the server from starting. |

To back it up, stop the server, copy the whole DATA folder to another machine, and start it again. Never copy the folder while the server is running. If your copy of Stet has the tool, `stet deploy backup` adds out/backup, and `out/backup --from FOLDER --to NEW_FOLDER` makes the copy for you.

To restore a backup, stop the server, put the copy in the DATA folder's place, and start it. Everything since the backup is then lost, so record any newer rivalries again, and disable anyone who has left since.

To upgrade, stop the server, take a backup, replace out/ and start it. An older release may refuse data that a newer one has saved.
