#!/usr/bin/env python3
"""Runs the built server with a large group, whose rivals race to join every thread.

The scenes run on a simulated clock. This shows the same race on real cores, and that the board
stays quick once there are years of threads, whatever is searched for.
"""
import concurrent.futures
import http.client
import json
import os
import re
import subprocess
import tempfile
import time

OWNERS, THREADS, REPLIES = 8, 1000, 10
PORT, PASSWORD = int(os.environ["PORT"]), "a-long-password"


class Client:
    def __init__(self, email=None):
        self.headers = {"content-type": "application/json", "origin": f"http://127.0.0.1:{PORT}"}
        self.connection = http.client.HTTPConnection("127.0.0.1", PORT, timeout=60)
        if email:
            self.call("account/sign_in", email=email, password=PASSWORD)

    def send(self, export, **arguments):
        self.connection.request("POST", f"/_calls/{export}", json.dumps(arguments), self.headers)
        reply = self.connection.getresponse()
        return reply, reply.read()

    def call(self, export, **arguments):
        reply, body = self.send(export, **arguments)
        assert reply.status == 200, (export, reply.status, body)
        if cookie := reply.getheader("set-cookie"):
            self.headers["cookie"] = cookie.split(";")[0]
        return json.loads(body)


def wait_for(find):
    for _ in range(300):
        try:
            if found := find():
                return found
        except ConnectionError:
            pass
        time.sleep(0.1)
    raise TimeoutError


def add_owner(office, log_path, number, rival_ids):
    details = {"name": f"Store {number}", "town": "Lee"}
    shop_id = office.call("shops/add", details=details, rival_ids=rival_ids)
    email = f"owner{number}@example.com"
    office.call("people/invite_owner", shop_id=shop_id, name=f"Owner {number}", email=email)
    codes = wait_for(lambda: re.findall(r"/reset#([\w.-]+)", open(log_path).read())[number:])
    Client().call("reset/set_password", code=codes[0], password=PASSWORD)
    return shop_id, Client(email)


def play(log_path):
    office = wait_for(lambda: Client("admin@example.com"))

    # Owner 0 has no rivals, and all the others compete with one another.
    host_id, host = add_owner(office, log_path, 0, [])
    rival_ids, rivals = [], []
    for number in range(1, OWNERS):
        shop_id, owner = add_owner(office, log_path, number, rival_ids)
        rival_ids.append(shop_id)
        rivals.append(owner)

    with concurrent.futures.ThreadPoolExecutor(len(rivals)) as pool:
        for number in range(THREADS):
            id = host.call("threads/start", title=f"No. {number}", topic="staffing", text="Hello")
            answers = list(pool.map(lambda owner: owner.call("threads/join", id=id), rivals))
            assert answers.count("admitted") == 1, answers
            winner = rivals[answers.index("admitted")]
            for _ in range(REPLIES):
                winner.call("posts/reply", thread_id=id, text="Mark them down in March. " * 20)

    report = office.call("exclusions/report", period="all_time")
    assert sum(shop["shut_out"] for shop in report["shops"]) == THREADS * (len(rivals) - 1)

    for search, total in [("", THREADS), ("mowers", 0)]:
        began = time.monotonic()
        board = host.call("board/list", filter={"search": search}, page=1)
        took = time.monotonic() - began
        print(f"The board took {took * 1000:.0f} ms, searching for {search!r}.")
        assert board["total"] == total and took < 5

    undo_mistakes(office, host, host_id, rival_ids)
    assert office.call("exclusions/report", period="all_time") == report
    try_costly_searches(host)
    quote_long_posts(host, rivals[0])
    list_former_rivals(office, host, host_id)
    disable_busy_coordinator(office, log_path, host_id)


def undo_mistakes(office, host, host_id, rival_ids):
    """The host shares each thread with one of the others, so these take it out of them all."""

    def joined():
        return host.call("board/list", filter={"only_mine": True}, page=1)["total"]

    for rival_id in rival_ids:
        office.call("rivalries/record", shop_id=host_id, rival_id=rival_id, note="")
    assert joined() == 0

    began = time.monotonic()
    for rivalry in office.call("rivalries/list"):
        if host_id in (rivalry["first"]["id"], rivalry["second"]["id"]):
            office.call("rivalries/erase", seen=rivalry)
    took = time.monotonic() - began
    print(f"Putting two stores back in each thread took {took * 1000:.0f} ms.")
    assert joined() == THREADS and took < 5


def try_costly_searches(owner):
    """No search may cost much more than one that reads every post and finds nothing."""
    id = owner.call("threads/start", title="Long", topic="staffing", text="Hello")
    for _ in range(500):
        owner.call("posts/reply", thread_id=id, text="é" * 5000)
    rare_words = [chr(0x4E00 + number) for number in range(2000)]
    owner.call("posts/reply", thread_id=id, text=" ".join(rare_words))

    def time_search(search):
        began = time.monotonic()
        reply, _ = owner.send("board/list", filter={"search": search}, page=1)
        assert reply.status == (200 if len(search) <= 200 else 400), (len(search), reply.status)
        return time.monotonic() - began

    allowed = 1 + 10 * time_search("mowers")
    for count in [100, 2000, 100_000]:
        # Words that are only in the last post, a word that's in every post, and one long word.
        for search in [" ".join(rare_words[:count]), "e " * count, "z" * 2 * count]:
            took = time_search(search)
            assert took < allowed, f"{took:.1f} s for {len(search)} characters: {search[:9]!r}"


def quote_long_posts(owner, other):
    """Each post is as long as it may be, is nearly all lines, and quotes five that are as long."""
    source = owner.call("threads/start", title="Source", topic="staffing", text="🔨" * 5000)
    id = owner.call("threads/start", title="Quoting", topic="staffing", text="Hello")
    links = f"http://127.0.0.1:{PORT}/threads/{source}#post-1\n" * 6
    for _ in range(1000):
        owner.call("posts/reply", thread_id=id, text=links.rjust(5000, "\n"))
    assert other.call("threads/join", id=id) == "admitted"

    for reader, expected in [(owner, ["🔨" * 300] * 5), (other, [])]:
        began = time.monotonic()
        posts = reader.call("posts/conversation", thread_id=id)["posts"][1:]
        took = time.monotonic() - began
        print(f"{len(posts)} posts with {len(expected)} quotations each took {took * 1000:.0f} ms.")
        assert len(posts) == 1000 and took < 5
        assert all([it["words"] for it in post["quotations"]] == expected for post in posts)


def list_former_rivals(office, host, host_id):
    """Each name is as long as it may be, and is compared with all that came before it."""
    for number in range(500):
        details = {"name": f"{number}´".rjust(80, "É"), "town": "é" * 80}
        began = time.monotonic()
        office.call("shops/add", details=details, rival_ids=[host_id])
    took = time.monotonic() - began
    print(f"Adding the last of 500 stores took {took * 1000:.0f} ms.")
    reply, _ = office.send("shops/add", details=details | {"name": "499".rjust(79, "e")}, rival_ids=[])
    assert reply.status == 400 and took < 5

    for rivalry in office.call("rivalries/list"):
        if host_id in (rivalry["first"]["id"], rivalry["second"]["id"]):
            office.call("rivalries/end", seen=rivalry)
    rivals = host.call("account/my_rivals")
    assert (len(rivals["present"]), len(rivals["former"])) == (0, 500)


def disable_busy_coordinator(office, log_path, shop_id):
    office.call("people/invite_coordinator", name="Max", email="max@example.com")
    codes = wait_for(lambda: re.findall(r"/reset#([\w.-]+)", open(log_path).read())[OWNERS:])
    Client().call("reset/set_password", code=codes[0], password=PASSWORD)
    busy, before = Client("max@example.com"), office.call("people/list")
    emails = sorted(f"guest{number}@example.com" for number in range(1000))
    for email in emails:
        busy.call("people/invite_owner", shop_id=shop_id, name="Guest", email=email)

    began = time.monotonic()
    id = next(person["id"] for person in before if person["name"] == "Max")
    withdrawn = office.call("people/set_disabled", id=id, is_disabled=True)
    took = time.monotonic() - began
    print(f"Withdrawing {len(withdrawn)} invitations took {took * 1000:.0f} ms.")
    assert withdrawn == emails and len(office.call("people/list")) == len(before) and took < 5


if __name__ == "__main__":
    with tempfile.TemporaryDirectory() as folder:
        log_path = f"{folder}/log"
        settings = os.environ | {
            "DATA": f"{folder}/data",
            "SMTP": "log",
            "ADMIN_EMAIL": "admin@example.com",
            "ADMIN_PASSWORD": PASSWORD,
        }
        with open(log_path, "w") as log:
            server = subprocess.Popen([os.environ["PROGRAM"]], env=settings, stdout=log, stderr=log)
        try:
            play(log_path)
        finally:
            server.terminate()
            server.wait()
