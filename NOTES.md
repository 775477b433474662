# Notes

## Open questions
The brief is silent on these. Each has the answer that the app gives today.

1. **What if two stores are recorded as rivals after they've shared a thread?** Both are taken out of it at once, since each one's words are there, and the thread goes on for the others. What they had already read can't be taken back.
2. **What if two stores stop competing?** They can share threads that are started from then on. Older threads stay divided, since people spoke there on that promise. A rivalry that was a mistake can be erased instead, which opens the older threads too. That doesn't put back the stores that it took out of a thread: they're told that they left, have to join again, and stay counted as shut out.
3. **Is it acceptable that being shut out tells you something?** It tells you that one of your rivals has been in the thread, so a store with just one rival knows which. A parallel thread hints at its starter in the same way. To keep that small, nobody is told before they press Join, a refusal never names a store, and the coordinator sees every refusal. A store that has been refused goes on seeing whether it's blocked from that thread. So if that rivalry is erased, it can tell without asking again when another of its rivals has been there. The coordinator, who knows all the rivalries, can work out the same things from the refusals. When a new rivalry takes two stores out of a thread, the report can also show the coordinator which subject they were in.
4. **May the coordinator read threads?** No, since only those admitted can. So nobody moderates posts, though the coordinator can reword a title. The coordinator is still trusted, since they could invite an address of their own as an owner, under any name, which is then listed in that store's threads. They could even add a store with no rivals, and join any thread. Once it had left, those inside would see only the store's name.
5. **Does a store that left without writing anything still block its rivals?** Yes. It has read the thread, and it may come back.

## Rules that must always hold

### Who may see and do what
- **A visitor** can only sign in or reset a password. Every account begins with a coordinator's invitation.
- **An owner** speaks for one store. They see every thread's title, topic and starting date, and their own store's rivals. They can start a thread or ask to join one. Once their store is inside, they can read it, see who else is there, write in it and leave it.
- **A coordinator** adds stores, invites and disables people, and records which stores are rivals. They see the titles, and which stores are shut out most often. They have no store, and can't join, read or write in a thread.

### Threads
- No store is ever in a thread with its rival, even if they press Join together.
- A store that has left a thread still keeps its rivals out of it.
- A store is let into any thread that none of its rivals has been in.
- Only the owners of a store that's inside a thread can read it, write in it or mark its posts.
- From outside, nobody is shown who started a thread, who is in it or how busy it is.
- Nobody is shown how far someone else has read.
- Only its own owners can take a store into a thread. Only they, or a new rivalry, can take it out.
- A thread that a rivalry divided stays divided after the rivalry ends. If the pair is recorded again, erasing that record brings back the ended one.
- A store that's shut out of a thread can start a parallel one on the same subject, under the same rules.
- A post stays in its thread for good, in its author's name, and only its author can correct it.

### Stores
- Rivalry goes both ways, and no store is its own rival.
- Only a coordinator can change the stores, their owners or the rivalries.
- An account never moves to another store, since it would take along what it has read. Nor is one account both an owner and a coordinator.
- Each time that a store is shut out of a thread is counted, once for that thread, and is never erased. Nothing else is counted.

## Other rules that a user would notice
- A store joins or leaves as a whole. All of its owners share its threads, but each has their own unread posts.
- Those inside see each store that's there or has left. They also see the names of a present store's owners, including any who are only invited, or are now disabled.
- A store that joins can read everything that was said before it came.
- A parallel thread has the same title as the first. A store can't start one while it's inside another thread on that subject.
- The board is newest first, going by the latest post in the threads that you're inside, and by the starting date for the rest.
- A search covers all titles, and the posts of the threads that you're inside.
- An edited post says so. Anyone inside can mark someone else's post as helpful, and the others see who did.
- Being taken out of a thread by a new rivalry counts as being shut out. The report's periods go by the first refusal from each thread.
- A store can't be listed twice under one name and town, whatever their case, accents, spacing, or style of apostrophe or dash.
- A store can't be removed. When one leaves the group, disable its owners.
- Someone who owns two stores needs an address for each. If those stores have different rivals, record each one's rivals for both.
- A title has up to 120 characters, a search up to 200, and a post up to 5,000.
