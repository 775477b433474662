"""What the scripts share: starting the built server, calling it, and adding people to it."""
import contextlib
import http.client
import json
import os
import subprocess
import tempfile
import time

PORT, PASSWORD = int(os.environ["PORT"]), "a-long-password"


@contextlib.contextmanager
def running(log, **settings):
    """Runs the server on empty data, printing to `log`, and gives a client for its coordinator."""
    with tempfile.TemporaryDirectory() as folder:
        email = "admin@example.com"
        settings |= {"DATA": f"{folder}/data", "ADMIN_EMAIL": email, "ADMIN_PASSWORD": PASSWORD}
        program = [os.environ["PROGRAM"]]
        server = subprocess.Popen(program, env=os.environ | settings, stdout=log, stderr=log)
        try:
            yield wait_for(lambda: Client(email))
        finally:
            server.terminate()
            server.wait()


class Client:
    def __init__(self, email=None):
        self.headers = {"content-type": "application/json", "origin": f"http://127.0.0.1:{PORT}"}
        self.connection = http.client.HTTPConnection("127.0.0.1", PORT, timeout=60)
        if email:
            self.call("account/sign_in", email=email, password=PASSWORD)

    def send(self, export, **arguments):
        self.connection.request("POST", f"/_calls/{export}", json.dumps(arguments), self.headers)
        reply = self.connection.getresponse()
        return reply, reply.read()

    def call(self, export, **arguments):
        reply, body = self.send(export, **arguments)
        assert reply.status == 200, (export, reply.status, body)
        if cookie := reply.getheader("set-cookie"):
            self.headers["cookie"] = cookie.split(";")[0]
        return json.loads(body)


def wait_for(find):
    for _ in range(300):
        try:
            if found := find():
                return found
        except ConnectionError:
            pass
        time.sleep(0.1)
    raise TimeoutError


def accept(email, code):
    """Gives a client for someone who has used the code in their invitation."""
    Client().call("reset/set_password", code=code, password=PASSWORD)
    invited = Client(email)
    invited.connection.close()  # It may be idle for long, and the next call opens another.
    return invited


def add_owner(office, next_code, number, rival_ids):
    """Adds a store and its owner. `next_code` waits for an invitation, and gives its code."""
    details = {"name": f"Store {number}", "town": "Lee"}
    shop_id = office.call("shops/add", details=details, rival_ids=rival_ids)
    email = f"owner{number}@example.com"
    office.call("people/invite_owner", shop_id=shop_id, name=f"Owner {number}", email=email)
    return shop_id, accept(email, next_code())
