#!/usr/bin/env python3
"""Runs the built server with 60 stores and 2,000 new threads, and takes its mail over real SMTP.

The scenes run on a simulated relay. This shows that everyone's summary goes out quickly, and once,
when they all ask together and everything is news.
"""
import concurrent.futures
import email
import email.policy
import re
import socketserver
import subprocess
import threading
import time

from built_server import Client, add_owner, running, wait_for

OWNERS, SUBJECTS, TITLE = 60, 1000, "🔨" * 120
inbox = []


class Relay(socketserver.StreamRequestHandler):
    def handle(self):
        self.wfile.write(b"220 Hello\r\n")
        for command in self.rfile:
            if command.startswith(b"QUIT"):
                return
            if command.startswith(b"DATA"):
                self.wfile.write(b"354 Go on\r\n")
                self.take_mail()
            self.wfile.write(b"250 OK\r\n")

    def take_mail(self):
        text = b""
        for line in self.rfile:
            if line == b".\r\n":
                return inbox.append(email.message_from_bytes(text, policy=email.policy.default))
            text += line.removeprefix(b".")


def next_code():
    return re.search(r"/reset#(\S+)", wait_for(lambda: inbox).pop().get_content())[1]


def fill_forum(office):
    host_id, host = add_owner(office, next_code, 0, [])
    _, rival = add_owner(office, next_code, 1, [host_id])
    guests = [add_owner(office, next_code, number, [])[1] for number in range(2, OWNERS)]

    for number in range(SUBJECTS):
        id = host.call("threads/start", title=TITLE, topic="staffing", text="Secret")
        assert rival.call("threads/join", id=id) == "shut_out"
        rival.call("threads/start_parallel", beside=id, text="Secret")
        guest = guests[number % len(guests)]
        guest.call("threads/join", id=id)
        guest.call("posts/reply", thread_id=id, text="Secret".ljust(5000, "é"))

    began = time.monotonic()
    assert host.call("advice/count") == SUBJECTS
    assert host.call("board/list", filter={"only_requests": True}, page=1)["total"] == SUBJECTS
    took = time.monotonic() - began
    print(f"Counting and listing {SUBJECTS} requests took {took * 1000:.0f} ms.")
    assert took < 5
    return [host, rival, *guests]


def ask_together(owners):
    began = time.monotonic()
    with concurrent.futures.ThreadPoolExecutor(8) as pool:
        answers = list(pool.map(lambda owner: owner.call("summaries/send_now"), owners))
    wait_for(lambda: len(inbox) >= answers.count("on_its_way"))
    print(f"Mailing {len(inbox)} summaries took {time.monotonic() - began:.1f} s.")
    for owner in owners:
        wait_for(lambda: owner.call("summaries/send_now") == "no_news")


def check_mail(host):
    # The rival has nothing unread, and has been refused from every subject.
    texts = {int(re.search(r"\d+", mail["to"])[0]): mail.get_content() for mail in inbox}
    assert sorted(texts) == [0, *range(2, OWNERS)] and len(inbox) == len(texts)
    assert texts[0].count(f"And {SUBJECTS - 20} more.") == 2
    for number, text in texts.items():
        joined = len(range(number - 2, SUBJECTS, OWNERS - 2))
        assert text.count(TITLE) == (40 if number == 0 else 2 * joined + 20)
        assert not re.search("Secret|Store|Owner", text)

    Client().call("summaries/stop", code=texts[0].split("#")[-1].strip())
    assert host.call("summaries/choices")["frequency"] == "off"


if __name__ == "__main__":
    socketserver.ThreadingTCPServer.request_queue_size = 64
    relay = socketserver.ThreadingTCPServer(("127.0.0.1", 0), Relay)
    threading.Thread(target=relay.serve_forever, daemon=True).start()
    with running(
        subprocess.DEVNULL,
        SMTP=f"127.0.0.1:{relay.server_address[1]}",
        MAIL_FROM="app@example.com",
        SITE_URL="https://app.example",
        SUMMARY_HOUR=str((time.gmtime().tm_hour + 12) % 24),  # so that no round comes
    ) as office:
        owners = fill_forum(office)
        ask_together(owners)
        check_mail(owners[0])
