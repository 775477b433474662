# Reviews

## 2027-01-09, of 0099e16

I found two small bugs. Neither loses data or shows a post to someone outside its thread.

### Bugs, worst first

**1. A link that's copied from the site's own address bar isn't always quoted.**
- Input: start it as README.md says, by `stet run --watch`, and open http://127.0.0.1:8081. In thread 1, press post 1's time, and copy the address, http://127.0.0.1:8081/threads/1#post-1. Post that as a reply.
- Right answer: a quotation of post 1. The ticket asks for one "with or without this site's address in front" (case 3), and this is the address that README.md tells people to open.
- What it did: it showed the link as typed, with no hint why. The same link with port 8080 was quoted.
- The built server does the same at other addresses that it serves. With `HOSTS=forum.example,*.forum.example` it served the thread as www.forum.example, as nas.local and as 192.168.1.5, and quoted no link that began with one of those. NOTES.md's list of addresses allows for the last two, but README.md offers them for a local network, and the ticket doesn't except them.

**2. A store can be listed twice, if its apostrophe is typed as ´ or `` ` ``.**
- Input: add "Bob's Hardware" in Lee, with Alder as its rival. Then add "Bob´s Hardware" in Lee (U+00B4, which many European keyboards give for an apostrophe).
- Right answer: "Bob's Hardware in Lee is already listed." NOTES.md rules out a second listing, whatever its "style of apostrophe or dash".
- What it did: it added the store, with no rivals. An owner who was invited to that listing was admitted to Alder's thread. A grave accent gets through too, while ’ ‘ ʼ ʻ ′ and ＇ are refused.

### Gaps that could hurt a user, for the owner to decide
- **Those inside a thread can work out that two other stores are rivals.** Alder, Cedar and Dale share a thread, and the coordinator records Cedar and Dale as rivals. Ann's list then has both as "No longer here" at the same moment. Owners are otherwise shown only their own rivals, and this isn't among the known limits.
- **A pasted link tells a shut-out store about the thread** (NOTES.md's second open question). Bo is refused from thread 1, and starts thread 2, where Cy pastes /threads/1#post-37. Bo sees that link, so he learns that Cedar has probably been in with his rival, and that there are at least 37 posts. Cy sees "Only that thread's stores see this quotation", and isn't told that the others see the link. Nor does Bo get the answer that Cy meant for him (the first open question).

### What I tried, and found sound
On the built server, with Chromium at a desktop's and a phone's size:
- Quote with a draft that came back after a reload, a link or a closed tab. Quote with an editor open, with a reply on its way, while offline, and across a killed server. Nothing typed was lost without a notice, or posted twice.
- Links to a post from the same thread and another, on a slow line, and after signing in and joining. A thread of 2,000 quoting posts opened at post 1,500 in 2 s.
- Odd and huge links, emoji at the 300th character, one post edited in two tabs, and being taken out and put back while typing.
- A rival's open page isn't woken by replies in the thread. A hidden tab marks nothing as read, and Back after signing out shows nothing.
- Searches with accents and curly quotes, inviting an address that's taken, and two coordinators disabling each other at once.
- Summaries to 30 owners over real SMTP, with up to ten mailboxes that were full, hung or refused. The rest got theirs on time, and those that were put off got theirs once the relay took them.

### What's called proved
In a scratch copy I dropped every quotation, ignored "Not this one" and refused every erasure, and all of the claims were still proved. README.md called each of those three proved, so it now says which parts are only tested.
