# No Rivals in the Thread

A forum for the independent hardware stores in a purchasing group. Owners can talk openly, because two local competitors are never admitted to the same thread.

A coordinator lists the stores, records which pairs are rivals and invites the owners. Owners see titles without authors, and join the threads that no rival has been in. A store that's shut out can start a parallel thread, and the coordinator sees which stores that happens to most. A post can quote an earlier one, for the readers who may see that. A new parallel thread asks the subject's other stores for advice, and each owner is mailed a summary of their news. NOTES.md has the rules and the known limits.

## Starting it

    ADMIN_EMAIL=you@example.com ADMIN_PASSWORD=a-long-password stet run --watch

Open http://127.0.0.1:8081 and sign in as that coordinator. Add some stores, and invite an owner from each one's page. `stet run` prints each invitation and summary instead of mailing it, and so does a built server with SMTP=log. It needs Node 22.15 or later.

    stet test       # runs the tests, and --scripts adds those that start the built server
    stet prove      # proves the claims
    stet accept     # records the saved types, after they change

## What's proved
All of this relies on Stet's store and sign-in, and says nothing of a call that panics. Nothing about the page is proved.

**For every mutation,** including any that's added later (src/rules.stet):
- No store is inside a thread that its recorded rival has been in. Once a rivalry has ended, that goes for the threads that were started before it ended.
- Only erasing a rivalry opens those threads. A change can erase a pair's latest rivalry, but never one that came before it.
- Threads are numbered from 1 with no gaps.
- A store enters a thread only by its own owners' choice, or by being put back where it was taken out. A coordinator can take it out only of a thread that a rival has been in. It's put back as soon as an erasure leaves it with no rival that has been there, and no sooner.
- An exclusion is recorded only for a store's own owner, in a thread that a rival has been in, so nothing that a coordinator does adds one. Each has the time that it happened. None is recorded while the store is inside another thread on that subject.
- A thread begins with its starter's store inside. Only an owner whose store is inside writes in it or marks its posts. They mark only for themselves, and can't call their own post helpful.
- A post stays in its thread, with its author and its time. Only its author edits it, and it then says so.
- Only a coordinator changes the stores, their owners, the rivalries or a title. An account never leaves its store, even to come back under another.
- No store, thread or refusal is ever erased, and nor is the record of who has been in a thread.
- Nobody declines a request or asks for a summary for someone else, or changes another's choices except to Never. That it takes their link to do so is only tested.

A new release tests the rows that it starts with for the first rule and for the numbering. It can't tell whether earlier changes kept the others.

**For the calls that the page makes:**
- Join admits an owner's store exactly when none of its rivals has been in the thread, and otherwise records the refusal. That's counted unless the store is inside another thread on the subject.
- The requests that are found for an owner on a subject are exactly those that NOTES.md describes. That "Not this one" ends a request is only tested, as is counting and showing them.
- A store that's found as an owner's present rival counts as their rival in every thread, and any other that does in some thread is found as a former one. The former ones are just those whose latest rivalry has ended. This relies on each rivalry being saved under its proper key, which is checked. Naming them and wording the screens is only tested.
- Any owner can start a thread, and is then inside it.
- Recording a rivalry and erasing it straight away leaves the rivalries, the exclusions and every store's place in every thread as they were. That a coordinator's Record and Erase aren't refused is only tested.
- Reading, replying and leaving work exactly for the owners of a store that's inside.
- A reply is saved just as it was typed, and changes no other post, whatever it quotes. The text that an edit or a new thread saves is only tested.
- Each post that a reader is sent has its text as it's saved. That they're sent every post, with the right name and time, is only tested.

**For quotations,** as far as what the server sends. That each link gets its quotation, in the link's place, is only tested.
- A quotation goes only to a reader whose store is inside the quoted thread. At most five are made for a post.
- A quotation has the first 300 characters that its post now has, and says whether there are more. It has that post's own author, store and time, and whether it's been edited. Its title is only tested.

**For summaries,** as far as the lines that one is written from. Wording those and mailing them is only tested.
- There are no lines for a coordinator, for someone who's disabled or only invited, or for someone who chose Never and hasn't asked.
- A thread's line has no text but its subject's title.

**For secrets** (src/privacy.stet):
- What someone is sent doesn't depend on what has happened in a thread that they're not inside: who is there or has left, the posts, their edits or their helpful marks. That covers the board, its search, the requests, a summary's lines, and a thread's page, posts and quotations. The exceptions are that a store which has been refused can see whether it's still blocked, and one that's been taken out is told so.
- Nor does it depend on anyone else's bookmarks, choices, summaries or declined requests, on another store's refusals, or on whether another store left or was taken out.
- An owner's lists of present and former rivals depend on nothing inside any thread, even one that they're in or were refused from.
- The coordinator's report, and their lists of stores and rivalries, depend on nothing inside a thread but the exclusions. Those can still show who has been there (NOTES.md, known limits).
- A reply, an edit, a helpful mark or a leaving changes nothing that an outsider's queries depend on. A bookmark changes nothing that anyone else's do.

People can still guess from what they may see. A pasted link hints that its writer has been in that thread, and two stores that leave a thread at the same moment are probably rivals.

The proofs about secrets list the calls by hand, so they don't cover one that's added later. They leave out the list of people, what a mutation answers, what's saved when a thread is started or joined, and timing. For later code there's the compiler, which lets no other module reach a thread's posts, their count, its list of stores or its marks without an `Insider`. It's proved that only an owner whose store is inside gets one, and only the code that mails summaries can act for an owner who isn't the caller. src/access.stet can also ask where a single store stands.

## What's only checked or tested
Each change is checked, as it's saved, for these:
- A rivalry is between two different stores that exist, and is saved under their proper key.
- Nobody is both an owner and a coordinator.
- Only a coordinator sets someone else's name, and a name is only removed along with its account.
- A new invitation is saved with its sender, who never changes, and a coordinator's change leaves no disabled coordinator with one waiting.
- No signed-in caller marks news as covered.

The rest is tested.
- That no route tells an outsider who started a thread or a parallel one, or of a join, a refusal, a reply, an edit, a helpful mark, a leaving or how far someone has read. The same goes for an owner's email address, their choices and their declined requests, for a rivalry between two other stores, and for whether a rivalry that a coordinator records or erases took anyone out. The tests play a scene with and without the secret, and compare every reply, including a mutation's. They find new routes by themselves, and don't compare timing. They leave out Join where it would let the outsider in, or tell them that a rival has been there, and the link that stops summaries, whose code they can't guess.
- What's news, a summary's wording, when it goes, and the link that stops it. Scenes take the relay or the server down for days, crash it while it's sending, and change things while a slow relay is being given a mail. Each mail is checked once more just before its last line is sent, and can't be called back after that.
- That a link scrolls to its post, that Quote keeps what's typed, and that a link to a post tells an outsider nothing on any route. Generated stories compare the words and quotations on each reader's page with a plain model.
- That a thread which is opened by such a link stays unread until its last post is on screen. That's compared with what Chromium shows after generated scrolls, replies and resizes.
- What the screens promise about rivals. Generated stories compare each owner's lists with a plain model, and check that every card or dialog that speaks of keeping rivals out allows for former ones.
- That a rivalry or an invitation is saved for the stores that the coordinator chose, and that End doesn't erase a rivalry. The proofs go by what's saved.
- That changing page shows the first row of each list that has pages, clear of the bars.
- That "Add a store" saves just the rivals that its box shows, or adds nothing.
- That the longest names and texts stay within their posts, cards, headings and dialogs, on a desktop and a phone. A table that's too wide scrolls sideways.
- That a store isn't listed twice, which is tried with every Unicode letter, digit, symbol and punctuation mark. Two names, or two towns, are the same if their letters and digits are, whatever their case or accents. Other spellings, such as "and" for "&", aren't caught.
- That a late Resend doesn't bring back a withdrawn invitation.
- That a withdrawn invitation's links stop working, and that whoever disables a coordinator is told the addresses. Generated stories try every link that was mailed against a plain model, and scenes race the disabling with an invitation and with its acceptance.
- That visitors and disabled accounts are refused, and that owners can't use the coordinator's queries.
- Rivals pressing Join together, both in simulation and on the built server, as well as crashes, lost replies and screens that are out of date.
- That no generated request panics or breaks a rule. The search never gets as far as setting a password, which has scenes of its own, as the other mailed link does.
- Who may start a parallel thread, what a search finds, unread posts and the coordinator's figures. Generated stories compare admissions, who is taken out and put back, what each store is told, parallel threads, exclusion counts, requests and summaries with a plain model.

Whoever runs the server can read its files, which aren't encrypted.

## Finding your way
- src/ is the server. Start with seating.stet, which decides who gets in, then rules.stet, access.stet and inside.stet. quotations.stet turns a post's links into quotations. For summaries, news.stet finds the lines, summary_text.stet words them, summary_mail.stet sends them and summary_setup.stet says when. The code calls a store a "shop", since "store" is Stet's database.
- site/ is the page, which starts in site/src/app.stet, and share/ has what both use.
- The page uses Stet's look, data tables, pagination, dialogs, toasts, avatars, relative times and MultiSelect. It leaves out widgets/tabs, since All, Joined and Advice wanted filter one list and aren't panels, and SearchableSelect, since a plain select is enough for one group's stores. The six topics to follow are plain checkboxes.

## Putting it online
Stet's pages are experimental, and `stet doc KNOWN.pages` lists their known bugs.

For a hosting service, run `stet release --verify --target x86_64-linux-gnu` and then `stet deploy docker`, which adds a Dockerfile and out/backup. Ship everything in out/, and give it these settings. `stet doc DEPLOY BACKUPS` has the rest.
- HOST=0.0.0.0 serves other machines, and PORT is 8080 by default. HOSTS lists the names that people call it by, separated by commas, such as notes.example.com or a router's nas.lan or nas.fritz.box. The server refuses any other, apart from an address or a local name such as localhost.
- STET_BEHIND_PROXY=https says that a proxy in front of it handles TLS. With no proxy, as on a local network, set it to `none`. Passwords and cookies then travel unencrypted.
- DATA is the folder that it saves in, which has to be on a disk that lasts. After the first start, set DATA_THERE=1, so that it won't start empty if that disk is missing. Back it up with `out/backup --from FOLDER --to NEW_FOLDER`, and never with cp.
- ADMIN_EMAIL and ADMIN_PASSWORD add a coordinator. Use an address that's yours, since its mail can reset the password. If no coordinator can sign in, a new address adds another. Coordinators can invite and disable each other.
- SMTP is the mail relay's HOST:PORT, and SMTP_LOGIN is user:password@HOST if it needs a login. MAIL_FROM is the sender's address, and SITE_URL is where a mail's links lead. A pasted link to a post is quoted if it has that address, or a name in HOSTS, so list an old name there if the site moves.
- SUMMARY_HOUR (0 to 23), SUMMARY_MINUTE (0 to 59) and SUMMARY_ZONE (such as America/Chicago) say when summaries go, which is 7:00 UTC by default. A wrong one stops the server from starting.
