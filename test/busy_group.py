#!/usr/bin/env python3
"""Runs the built server with a large group, whose rivals race to join every thread.

The scenes run on a simulated clock. This shows the same race on real cores, and that the board
stays quick once there are years of threads, whatever is searched for.
"""
import concurrent.futures
import itertools
import re
import tempfile
import time

from built_server import PORT, accept, add_owner, running, wait_for

OWNERS, THREADS, REPLIES = 8, 1000, 10


def printed_codes(log_path):
    """Gives the code in each invitation that the server prints, waiting for each in turn."""
    for number in itertools.count():
        yield wait_for(lambda: re.findall(r"/reset#([\w.-]+)", open(log_path).read())[number:])[0]


def play(office, next_code):
    # Owner 0 has no rivals, and all the others compete with one another.
    host_id, host = add_owner(office, next_code, 0, [])
    rival_ids, rivals = [], []
    for number in range(1, OWNERS):
        shop_id, owner = add_owner(office, next_code, number, rival_ids)
        rival_ids.append(shop_id)
        rivals.append(owner)

    with concurrent.futures.ThreadPoolExecutor(len(rivals)) as pool:
        for number in range(THREADS):
            id = host.call("threads/start", title=f"No. {number}", topic="staffing", text="Hello")
            answers = list(pool.map(lambda owner: owner.call("threads/join", id=id), rivals))
            assert answers.count("admitted") == 1, answers
            winner = rivals[answers.index("admitted")]
            for _ in range(REPLIES):
                winner.call("posts/reply", thread_id=id, text="Mark them down in March. " * 20)

    report = office.call("exclusions/report", period="all_time")
    assert sum(shop["shut_out"] for shop in report["shops"]) == THREADS * (len(rivals) - 1)

    for search, total in [("", THREADS), ("mowers", 0)]:
        began = time.monotonic()
        board = host.call("board/list", filter={"search": search}, page=1)
        took = time.monotonic() - began
        print(f"The board took {took * 1000:.0f} ms, searching for {search!r}.")
        assert board["total"] == total and took < 5

    undo_mistakes(office, host, host_id, rival_ids)
    assert office.call("exclusions/report", period="all_time") == report
    try_costly_searches(host)
    quote_long_posts(host, rivals[0])
    list_former_rivals(office, host, host_id)
    disable_busy_coordinator(office, next_code, host_id)


def undo_mistakes(office, host, host_id, rival_ids):
    """The host shares each thread with one of the others, so these take it out of them all."""

    def joined():
        return host.call("board/list", filter={"only_mine": True}, page=1)["total"]

    for rival_id in rival_ids:
        office.call("rivalries/record", shop_id=host_id, rival_id=rival_id, note="")
    assert joined() == 0

    began = time.monotonic()
    for rivalry in office.call("rivalries/list"):
        if host_id in (rivalry["first"]["id"], rivalry["second"]["id"]):
            office.call("rivalries/erase", seen=rivalry)
    took = time.monotonic() - began
    print(f"Putting two stores back in each thread took {took * 1000:.0f} ms.")
    assert joined() == THREADS and took < 5


def try_costly_searches(owner):
    """No search may cost much more than one that reads every post and finds nothing."""
    id = owner.call("threads/start", title="Long", topic="staffing", text="Hello")
    for _ in range(500):
        owner.call("posts/reply", thread_id=id, text="é" * 5000)
    rare_words = [chr(0x4E00 + number) for number in range(2000)]
    owner.call("posts/reply", thread_id=id, text=" ".join(rare_words))

    def time_search(search):
        began = time.monotonic()
        reply, _ = owner.send("board/list", filter={"search": search}, page=1)
        assert reply.status == (200 if len(search) <= 200 else 400), (len(search), reply.status)
        return time.monotonic() - began

    allowed = 1 + 10 * time_search("mowers")
    for count in [100, 2000, 100_000]:
        # Words that are only in the last post, a word that's in every post, and one long word.
        for search in [" ".join(rare_words[:count]), "e " * count, "z" * 2 * count]:
            took = time_search(search)
            assert took < allowed, f"{took:.1f} s for {len(search)} characters: {search[:9]!r}"


def quote_long_posts(owner, other):
    """Each post is as long as it may be, is nearly all lines, and quotes five that are as long."""
    source = owner.call("threads/start", title="Source", topic="staffing", text="🔨" * 5000)
    id = owner.call("threads/start", title="Quoting", topic="staffing", text="Hello")
    links = f"http://127.0.0.1:{PORT}/threads/{source}#post-1\n" * 6
    for _ in range(1000):
        owner.call("posts/reply", thread_id=id, text=links.rjust(5000, "\n"))
    assert other.call("threads/join", id=id) == "admitted"

    for reader, expected in [(owner, ["🔨" * 300] * 5), (other, [])]:
        began = time.monotonic()
        posts = reader.call("posts/conversation", thread_id=id)["posts"][1:]
        took = time.monotonic() - began
        print(f"{len(posts)} posts with {len(expected)} quotations each took {took * 1000:.0f} ms.")
        assert len(posts) == 1000 and took < 5
        assert all([it["words"] for it in post["quotations"]] == expected for post in posts)


def list_former_rivals(office, host, host_id):
    """Each name is as long as it may be, and is compared with all that came before it."""
    for number in range(500):
        details = {"name": f"{number}´".rjust(80, "É"), "town": "é" * 80}
        began = time.monotonic()
        office.call("shops/add", details=details, rival_ids=[host_id])
    took = time.monotonic() - began
    print(f"Adding the last of 500 stores took {took * 1000:.0f} ms.")
    reply, _ = office.send("shops/add", details=details | {"name": "499".rjust(79, "e")}, rival_ids=[])
    assert reply.status == 400 and took < 5

    for rivalry in office.call("rivalries/list"):
        if host_id in (rivalry["first"]["id"], rivalry["second"]["id"]):
            office.call("rivalries/end", seen=rivalry)
    rivals = host.call("account/my_rivals")
    assert (len(rivals["present"]), len(rivals["former"])) == (0, 500)


def disable_busy_coordinator(office, next_code, shop_id):
    office.call("people/invite_coordinator", name="Max", email="max@example.com")
    busy, before = accept("max@example.com", next_code()), office.call("people/list")
    emails = sorted(f"guest{number}@example.com" for number in range(1000))
    for email in emails:
        busy.call("people/invite_owner", shop_id=shop_id, name="Guest", email=email)

    began = time.monotonic()
    id = next(person["id"] for person in before if person["name"] == "Max")
    withdrawn = office.call("people/set_disabled", id=id, is_disabled=True)
    took = time.monotonic() - began
    print(f"Withdrawing {len(withdrawn)} invitations took {took * 1000:.0f} ms.")
    assert withdrawn == emails and len(office.call("people/list")) == len(before) and took < 5


if __name__ == "__main__":
    with tempfile.NamedTemporaryFile() as log, running(log, SMTP="log") as office:
        codes = printed_codes(log.name)
        play(office, lambda: next(codes))
