# Notes

## Rules that must always hold

### Who may see and do what
- **A visitor** can only sign in, reset a password or use a summary's link to stop them. Every account begins with a coordinator's invitation, unless ADMIN_EMAIL adds it.
- **An owner** speaks for one store. They see every thread's title, topic and starting date, and their own store's rivals. They can start a thread or ask to join one. Only once their store is inside can they read it, see who else is there, write in it, mark its posts and leave it.
- **A coordinator** alone changes the stores, their owners and the rivalries, and invites and disables people, including other coordinators. They see the titles and the report. They have no store, and can't join, read or write in a thread. They're trusted, and need no second person's approval.
- An account never moves to another store, since it would take along what it has read. Nor is one account both an owner and a coordinator.
- An invitation belongs to whoever first sent it, whoever resends it or invites that address again. Disabling a coordinator withdraws each of theirs that hasn't been accepted, and shows the addresses until the notice is dismissed or the page is reloaded. Neither enabling them nor a late Resend brings a withdrawn invitation back.

### Threads
- No store is ever inside a thread that its rival has been in, even if they press Join together, and whatever is erased, in whatever order. A store that has left or was taken out still keeps its rivals out, even if it wrote nothing.
- A store is let into any thread that none of its rivals has been in.
- From outside, nobody is shown who started a thread, who is in it or how busy it is. Nobody at all is shown how far someone else has read.
- A store enters a thread only by its owners' choice, or by being put back. Only they, or a new rivalry, can take it out.
- A store that's shut out or taken out of a thread can start a parallel one under the same title and the same rules, unless it's inside another thread on that subject.
- A refusal at Join is counted, once for each store and thread, unless the store is then inside another thread on that subject. A later refusal there counts if it's then inside none. A count is never erased. Nothing else is counted, so recording or erasing a rivalry can't show the coordinator which subjects two stores were in.
- A post stays in its thread for good, in its author's name. Only its author can correct it, and it then says that it's edited.

### Stores and rivalries
- No two stores are added or renamed so that their names and towns have the same letters and digits, whatever their case or accents. So all names with no letter or digit are the same. Two that are already listed alike can stay, or be renamed apart.
- Rivalry goes both ways, and no store is its own rival.
- A new rivalry takes its two stores out of each thread that both have been in. The thread goes on for the others.
- A store that was taken out is put back as soon as an erasure leaves it with no rival that has been in that thread. One that left by its own choice stays out, and so does one that was only refused at Join. So recording a rivalry and erasing it straight away leaves every store's threads, and the report, as they were.
- Stores whose rivalry has ended are former rivals, and can share the threads that are started from then on. Older threads stay divided, and ending it puts nobody back. If the pair is recorded again they're present rivals, and erasing that record brings back the ended one.
- No screen promises to keep out a store that would be let in, and what it says of former rivals never depends on who has been in a thread. A store that has one sees it listed apart, and is told beside the reply box, each Join and the question before leaving that it's kept out only of older threads. Each Join adds that it can shut the store out of those. The form for a parallel thread warns that a former rival can join, and names no store.

### Quotations
- A quotation shows only words that the quoted post now has, under its real author's name.
- Quoting never changes the quoted post, or what the writer typed.
- A quotation is shown only to a reader whose store is now inside the quoted thread, whoever wrote the link. For anyone else the link is just like one that leads to nothing.

### Requests and summaries
- Until Join is pressed, a request for advice never depends on which other stores are in the parallel thread, or what they've done there.
- Neither a summary nor its absence tells an owner anything that they couldn't see on the site as it's sent. Titles aside, it never has a post's words, or a person's or store's name.
- No summary goes to a coordinator, to someone who's disabled or only invited, or to someone who chose Never and didn't ask for it.
- A crash while sending may repeat a mail, but never loses news.
- Only an owner sees or changes their own choices for the summary. Its last link sets them to Never after one press to confirm, whoever is signed in. That link never expires, and shows and allows nothing else.

## Other rules that a user would notice

### Threads and posts
- A store joins or leaves as a whole. All of its owners share its threads, but each has their own unread posts.
- A store that joins can read everything that was said before it came.
- Those inside see each store that's there or has left. They also see the names of a present store's owners, including any who are only invited, or are now disabled.
- Nobody is told that they're blocked before they press Join, and a refusal never names a store. A store whose refusal isn't counted still sees that it's shut out.
- A store that's taken out of a thread is told that it's closed. If it's put back, its owners press nothing, what was posted meanwhile is unread for them, and it keeps its place in any parallel thread.
- Anyone inside can mark someone else's post as helpful, and the others see who did.
- Nobody moderates posts, though a coordinator can reword a title, which changes for all of its threads.
- A title has up to 120 characters, a search up to 200, and a post up to 5,000.

### The board and the coordinator's screens
- The board is newest first, going by the latest post in the threads that you're inside, and by the starting date for the rest.
- A search covers all titles, and the posts of the threads that you're inside.
- Changing page shows the new page's first row, on the board and in the coordinator's tables.
- The report's periods go by the first counted refusal from each thread.
- "Add a store" adds nothing while Rivals holds text that wasn't picked. Spaces alone count as no text.
- A store can't be removed. When one leaves the group, disable its owners.
- Someone who owns two stores needs an address for each. If those stores have different rivals, record each one's rivals for both.

### Links and quoting
- A post's time is a link to it, such as /threads/7#post-3, which scrolls there. If there's no such post, the thread opens as usual.
- Opening a thread by a link to one of its posts marks nothing as read until some of its last post is on screen, clear of the bars. That marks them all, and any that come while it stays open. Opening it any other way marks them at once.
- "Quote" adds the link at the end of the reply box, on a line of its own, and leaves the cursor on the next line.
- A link that's quoted may have spaces round it, and this site's address in front, which includes the server's own port on localhost or 127.0.0.1. With any other address it stays as typed, even one that reaches the site.
- Only a post's first five such lines can become quotations, and one that leads to nothing still counts among them.
- A quotation has the post's author, store and date, and its first 300 characters, with "…" if there are more. It says "edited" if the post has ever been edited. Links within it stay as typed, and pressing it opens the post.
- One from another thread has that subject's title too, even if it's the same subject, and says that only that thread's stores see it.
- Editing, the length limit and search go by what was typed. Seeing a quotation doesn't mark its original as read.

### Advice wanted
- For 14 days after it starts, a parallel thread is a request to the owners of each store that's inside another thread on that subject, unless that store has been in it or been refused there. Erasing the rivalry doesn't bring a refused request back.
- Where a thread shows several requests, they share one card and one warning, with a row for each.
- "Not this one" ends a request for good, for that owner alone. They can still join.
- The number beside "Advice wanted" counts all of an owner's requests, whatever the search or topic.

### The summary
- It has three parts, each newest first, with a title and a link on every line. An empty part is left out, and with no news nothing is sent. It marks nothing as read.
  - Replies: each thread that the store is inside, where an unread post is news, with its number on its subject and how many are unread in all. They go by the latest unread post.
  - Advice wanted: each request that's news.
  - New subjects: each that's news, in a followed topic, unless the store has been in or been refused from one of its threads. Topics narrow only this part.
- Something is news while it's under 14 days old, and no summary of that owner's has covered it. So what was left out, as in a topic that they didn't follow, can still come later. An edit isn't news.
- A part shows 20 lines at most, and says how many more there are, which count as covered.
- An owner chooses Daily, Mondays or Never, and begins with Daily and all topics. Monday goes by SUMMARY_ZONE.
- If the server or its relay was down when summaries were due, one goes when it's back, by the news and the choices as they then stand. A missed Monday is made up on any day.
- If the relay refuses a mail for good, its news waits for that owner's next summary.
- "Send mine now" sends one even under Never, or says that there's no news. While one is waiting to go, another press adds no second mail.
- Where the site isn't set up for mail, Account says so, and choices can still be saved.

### Known limits, which the owner accepts
- What a store had read before it was taken out can't be taken back, and nor can a summary once the relay has it.
- A screen's promise goes by the rivalries as it last heard of them. If one ends while an owner is offline, or just as they press Start, the start isn't refused, and that store can join their new thread though they weren't warned.
- Being refused tells a store that one of its rivals has been in the thread, so a store with just one rival knows which. A parallel thread hints at its starter in the same way. The coordinator, who knows all the rivalries, can work out the same things from the refusals, and that a counted store was inside no other thread on that subject.
- A store that has been refused goes on seeing whether it's blocked from that thread. So if that rivalry is erased, it can tell without asking again when another of its rivals has been there.
- A coordinator could invite an address of their own as an owner, under any name, which is then listed in that store's threads. They could even add a store with no rivals, and join any thread. Once it had left, those inside would see only the store's name.
- A typed link hints that its writer has been in that thread, and at its length.
- Those inside a thread may guess that two stores which go at once are rivals.
- A store can be listed twice under another spelling, such as "and" for "&".
- An invitation whose mail is refused just stays "Invited".
- In data from early releases, an invitation may have no sender, and is then only withdrawn by hand. A store that was taken out may be saved as having left and counted as shut out, and after an erasure it has to join again by hand.
