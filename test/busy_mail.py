#!/usr/bin/env python3
"""Runs the built server with 60 stores and 2,000 new threads, and takes its mail over real SMTP.

The scenes run on a simulated relay. This shows that everyone's summary goes out quickly, and once,
when they all ask together and everything is news.
"""
import concurrent.futures
import email
import email.policy
import os
import re
import socketserver
import subprocess
import tempfile
import threading
import time

from busy_group import PASSWORD, Client, wait_for

OWNERS, SUBJECTS, TITLE = 60, 1000, "🔨" * 120
inbox = []


class Relay(socketserver.StreamRequestHandler):
    def handle(self):
        self.wfile.write(b"220 Hello\r\n")
        for command in self.rfile:
            if command.startswith(b"QUIT"):
                return
            if command.startswith(b"DATA"):
                self.wfile.write(b"354 Go on\r\n")
                self.take_mail()
            self.wfile.write(b"250 OK\r\n")

    def take_mail(self):
        text = b""
        for line in self.rfile:
            if line == b".\r\n":
                return inbox.append(email.message_from_bytes(text, policy=email.policy.default))
            text += line.removeprefix(b".")


def add_owner(office, number, rival_ids):
    details = {"name": f"Store {number}", "town": "Lee"}
    shop_id = office.call("shops/add", details=details, rival_ids=rival_ids)
    address = f"owner{number}@example.com"
    office.call("people/invite_owner", shop_id=shop_id, name=f"Owner {number}", email=address)
    code = re.search(r"/reset#(\S+)", wait_for(lambda: inbox).pop().get_content())[1]
    Client().call("reset/set_password", code=code, password=PASSWORD)
    owner = Client(address)
    owner.connection.close()  # It would be idle for long, and the next call opens another.
    return shop_id, owner


def fill_forum():
    office = wait_for(lambda: Client("admin@example.com"))
    host_id, host = add_owner(office, 0, [])
    _, rival = add_owner(office, 1, [host_id])
    guests = [add_owner(office, number, [])[1] for number in range(2, OWNERS)]

    for number in range(SUBJECTS):
        id = host.call("threads/start", title=TITLE, topic="staffing", text="Secret")
        assert rival.call("threads/join", id=id) == "shut_out"
        rival.call("threads/start_parallel", beside=id, text="Secret")
        guest = guests[number % len(guests)]
        guest.call("threads/join", id=id)
        guest.call("posts/reply", thread_id=id, text="Secret".ljust(5000, "é"))

    began = time.monotonic()
    assert host.call("advice/count") == SUBJECTS
    assert host.call("board/list", filter={"only_requests": True}, page=1)["total"] == SUBJECTS
    took = time.monotonic() - began
    print(f"Counting and listing {SUBJECTS} requests took {took * 1000:.0f} ms.")
    assert took < 5
    return [host, rival, *guests]


def ask_together(owners):
    began = time.monotonic()
    with concurrent.futures.ThreadPoolExecutor(8) as pool:
        answers = list(pool.map(lambda owner: owner.call("summaries/send_now"), owners))
    wait_for(lambda: len(inbox) >= answers.count("on_its_way"))
    print(f"Mailing {len(inbox)} summaries took {time.monotonic() - began:.1f} s.")
    for owner in owners:
        wait_for(lambda: owner.call("summaries/send_now") == "no_news")


def check_mail(host):
    # The rival has nothing unread, and has been refused from every subject.
    texts = {int(re.search(r"\d+", mail["to"])[0]): mail.get_content() for mail in inbox}
    assert sorted(texts) == [0, *range(2, OWNERS)] and len(inbox) == len(texts)
    assert texts[0].count(f"And {SUBJECTS - 20} more.") == 2
    for number, text in texts.items():
        joined = len(range(number - 2, SUBJECTS, OWNERS - 2))
        assert text.count(TITLE) == (40 if number == 0 else 2 * joined + 20)
        assert not re.search("Secret|Store|Owner", text)

    Client().call("summaries/stop", code=texts[0].split("#")[-1].strip())
    assert host.call("summaries/choices")["frequency"] == "off"


if __name__ == "__main__":
    socketserver.ThreadingTCPServer.request_queue_size = 64
    relay = socketserver.ThreadingTCPServer(("127.0.0.1", 0), Relay)
    threading.Thread(target=relay.serve_forever, daemon=True).start()
    with tempfile.TemporaryDirectory() as folder:
        settings = os.environ | {
            "DATA": f"{folder}/data",
            "SMTP": f"127.0.0.1:{relay.server_address[1]}",
            "MAIL_FROM": "app@example.com",
            "SITE_URL": "https://app.example",
            "ADMIN_EMAIL": "admin@example.com",
            "ADMIN_PASSWORD": PASSWORD,
            "SUMMARY_HOUR": str((time.gmtime().tm_hour + 12) % 24),  # so that no round comes
        }
        server = subprocess.Popen([os.environ["PROGRAM"]], env=settings, stderr=subprocess.DEVNULL)
        try:
            owners = fill_forum()
            ask_together(owners)
            check_mail(owners[0])
        finally:
            server.terminate()
            server.wait()
