# Reviews

## 2027-01-09, of 0099e16

I found two small bugs. Neither loses data or shows a post to someone outside its thread.

### Bugs, worst first

**1. A link that's copied from the site's own address bar isn't always quoted.**
- Input: start it as README.md says, by `stet run --watch`, and open http://127.0.0.1:8081. In thread 1, press post 1's time, and copy the address, http://127.0.0.1:8081/threads/1#post-1. Post that as a reply.
- Right answer: a quotation of post 1. The ticket asks for one "with or without this site's address in front" (case 3), and this is the address that README.md tells people to open.
- What it did: it showed the link as typed, with no hint why. The same link with port 8080 was quoted.
- The built server does the same at other addresses that it serves. With `HOSTS=forum.example,*.forum.example` it served the thread as www.forum.example, as nas.local and as 192.168.1.5, and quoted no link that began with one of those. NOTES.md's list of addresses allows for the last two, but README.md offers them for a local network, and the ticket doesn't except them.

**2. A store can be listed twice, if its apostrophe is typed as ´ or `` ` ``.**
- Input: add "Bob's Hardware" in Lee, with Alder as its rival. Then add "Bob´s Hardware" in Lee (U+00B4, which many European keyboards give for an apostrophe).
- Right answer: "Bob's Hardware in Lee is already listed." NOTES.md rules out a second listing, whatever its "style of apostrophe or dash".
- What it did: it added the store, with no rivals. An owner who was invited to that listing was admitted to Alder's thread. A grave accent gets through too, while ’ ‘ ʼ ʻ ′ and ＇ are refused.

### Gaps that could hurt a user, for the owner to decide
- **Those inside a thread can work out that two other stores are rivals.** Alder, Cedar and Dale share a thread, and the coordinator records Cedar and Dale as rivals. Ann's list then has both as "No longer here" at the same moment. Owners are otherwise shown only their own rivals, and this isn't among the known limits.
- **A pasted link tells a shut-out store about the thread** (NOTES.md's second open question). Bo is refused from thread 1, and starts thread 2, where Cy pastes /threads/1#post-37. Bo sees that link, so he learns that Cedar has probably been in with his rival, and that there are at least 37 posts. Cy sees "Only that thread's stores see this quotation", and isn't told that the others see the link. Nor does Bo get the answer that Cy meant for him (the first open question).

### What I tried, and found sound
On the built server, with Chromium at a desktop's and a phone's size:
- Quote with a draft that came back after a reload, a link or a closed tab. Quote with an editor open, with a reply on its way, while offline, and across a killed server. Nothing typed was lost without a notice, or posted twice.
- Links to a post from the same thread and another, on a slow line, and after signing in and joining. A thread of 2,000 quoting posts opened at post 1,500 in 2 s.
- Odd and huge links, emoji at the 300th character, one post edited in two tabs, and being taken out and put back while typing.
- A rival's open page isn't woken by replies in the thread. A hidden tab marks nothing as read, and Back after signing out shows nothing.
- Searches with accents and curly quotes, inviting an address that's taken, and two coordinators disabling each other at once.
- Summaries to 30 owners over real SMTP, with up to ten mailboxes that were full, hung or refused. The rest got theirs on time, and those that were put off got theirs once the relay took them.

### What's called proved
In a scratch copy I dropped every quotation, ignored "Not this one" and refused every erasure, and all of the claims were still proved. README.md called each of those three proved, so it now says which parts are only tested.

## 2027-01-09, of 835d160

I looked where the review above didn't, and found two small bugs, both in the page. Neither loses data or lets a recorded rival into a thread. The two bugs above are still open.

### Bugs, worst first

**1. Once a rivalry has ended, the page promises to keep out a store that it then invites in.**
- Input: Alder and Birch are each other's only rival, and Ann starts thread 1. The coordinator ends the rivalry. Bo opens thread 1, presses Join, and starts the parallel thread that he's offered, with "Alder undercuts me".
- Right answer: who gets in is as NOTES.md says, since older threads stay divided and new ones are shared. So Bo shouldn't be led to think that the store which shut him out can't follow him.
- What it did: it said "A rival got here first", and just below, "this time it's your rivals who are kept out". Ann was at once asked for advice in Bo's thread, pressed Join, and read his post. His only hint on that screen was "or did when this began", and the list of his rivals isn't shown there.
- Before Join, the screen was wrong the other way. It said "You'll get in unless one of your rivals has been here" and "No rivals are recorded for your store". He was then refused, and counted in the report.

**2. The board's next page opens at its end.**
- Input: with 80 subjects or so, scroll down to the page numbers, and press 2.
- Right answer: page 2 from its first subject, which is the one after the last that was read.
- What it did: it stayed at the bottom. A phone (390 by 800) showed only subjects 22 to 25 of the new page, and a desktop 17 to 25. The page numbers are still in view, so it's easy to press on and miss the rest.

Also, the earlier bug 2 isn't only about apostrophes. "A―1" (U+2015) was listed beside "A-1" in one town, and "A--1" beside "A—1".

### Gaps that could hurt a user, for the owner to decide
- **Pressing a quotation marks its whole thread as read.** Cy had 60 unread posts in thread 1. On a phone he pressed a quotation of post 1, saw posts 1 to 5, and went back. He then had none unread, and "Send mine now" said that there was no news. NOTES.md doesn't say when a post counts as read.
- **A disabled coordinator's invitations still work.** Max invited a second address of his own as a coordinator, and was then disabled. He accepted the invitation, and disabled the coordinator who had disabled him. The invitation is listed under People, but nothing says who sent it.
- **A coordinator isn't told that an invitation was refused.** When the relay answered 550, or couldn't take josé@example.com, the invitation still succeeded. Only the server's log said that the mail had been given up.

### What I tried, and found sound
On the built server, with Chromium where there's a page, unless it says otherwise:
- Upgrading data from each of four earlier releases, after a kill. Standings, counts, sessions and an unused invitation came through. With its data file cut short, the server refused to start, and didn't forget a rivalry.
- Accounts: odd addresses and names, a withdrawn or disabled person's link, inviting again to another store, an owner's address as ADMIN_EMAIL, and guessing passwords.
- One browser shared by two rivals, with a draft left in it, and an owner who's disabled with a thread open. Replaying the coordinator's or an insider's live request as an outsider showed nothing.
- A draft when moving between parallel threads, typing while a reply is on its way or before the script has come, a double press on "Not this one", and Back with the Leave dialog open.
- The coordinator's tables, the Rivals box with Tab, Escape and Enter, and the rivalry dialog while stores are being added. Plain HTTP at a LAN name works too.
- 50 stores, 3,000 threads and 48,000 posts. The board, a search and the report each took under 0.1 s, and a restart about 1 s.
- A relay that took up to 130 s to confirm a summary got just one copy. In a scene, four weeks in four zones, with the hour that spring skips, gave 28 daily summaries and four on Mondays.

I couldn't try `stet deploy docker`, out/backup or the `--verify` step, since this copy of Stet lacks their tools.
