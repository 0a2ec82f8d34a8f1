"""What the scripts share: starting the built server, and calling it as the page would."""
import contextlib
import http.cookiejar
import json
import os
import re
import subprocess
import time
import urllib.error
import urllib.request
from decimal import Decimal

URL = os.environ["URL"]
PASSWORD = "a-long-password"


class Person:
    def __init__(self):
        cookies = urllib.request.HTTPCookieProcessor(http.cookiejar.CookieJar())
        self.opener = urllib.request.build_opener(urllib.request.ProxyHandler({}), cookies)

    def call(self, name, /, **arguments):
        # A share has up to 14 digits, which a float keeps.
        body = json.dumps(arguments, default=float).encode()
        headers = {"content-type": "application/json", "origin": URL}
        request = urllib.request.Request(f"{URL}/_calls/{name}", body, headers)
        try:
            with self.opener.open(request, timeout=60) as reply:
                return json.loads(reply.read(), parse_float=Decimal)
        except urllib.error.HTTPError as refusal:
            raise RuntimeError(f"{name}: {refusal.code} {refusal.read().decode()}") from None


def wait_for(what, attempt):
    for _ in range(600):
        try:
            if result := attempt():
                return result
        except urllib.error.URLError:
            pass
        time.sleep(0.1)
    raise TimeoutError(what)


def signed_in(email):
    person = Person()
    person.call("account/sign_in", email=email, password=PASSWORD)
    return person


def invited(office, owner_id, name):
    """Names someone who has no account to act for this owner, and has them accept."""
    email, already_read = f"{name.lower()}@example.com", len(open("server.log").read())
    office.call("representatives/add", owner_id=owner_id, name=name, email=email)
    code = wait_for("the invitation", lambda: re.search(r"/reset#([\w-]+)", open("server.log").read()[already_read:]))
    Person().call("reset/set_password", code=code[1], password=PASSWORD)
    return signed_in(email)


@contextlib.contextmanager
def running_server():
    """Gives its admin."""
    settings = {"ADMIN_EMAIL": "admin@example.com", "ADMIN_PASSWORD": PASSWORD, "SMTP": "log"}
    with open("server.log", "w") as log:
        server = subprocess.Popen([os.environ["PROGRAM"]], env=os.environ | settings, stdout=log, stderr=log)
    try:
        wait_for("the server", lambda: Person().opener.open(f"{URL}/healthz"))
        yield signed_in("admin@example.com")
    finally:
        server.terminate()
        server.wait()
