"""Starts the built server and calls its exports, for the scripts in this folder."""
import http.client
import json
import os
import subprocess
import time
import uuid
from pathlib import Path

ADMIN_EMAIL, PASSWORD = "admin@example.com", "a-long-password"
LOG = Path("server.log")


class Server:
    """Runs for the length of a `with`. Its log, and the mail that it would send, go to LOG."""

    def __init__(self, **settings):
        self.environment = os.environ | {"SMTP": "log"} | settings

    def __enter__(self):
        self.start()
        return self

    def __exit__(self, *_):
        self.kill()

    def start(self):
        with LOG.open("a") as log:
            self.process = subprocess.Popen([os.environ["PROGRAM"]], env=self.environment, stdout=log, stderr=log)

    def kill(self):
        self.process.kill()
        self.process.wait()


class Person:
    """Keeps a cookie from one call to the next, as a browser does."""

    def __init__(self):
        self.cookie = ""

    def call(self, export, status=200, **arguments):
        connection = http.client.HTTPConnection("127.0.0.1", int(os.environ["PORT"]), timeout=60)
        connection.request("POST", f"/_calls/{export}", json.dumps(arguments), {
            "content-type": "application/json",
            "cookie": self.cookie,
            "idempotency-key": str(uuid.uuid4()),
            "origin": os.environ["URL"].rstrip("/"),
        })
        reply = connection.getresponse()
        body = reply.read()
        connection.close()
        assert reply.status == status, (export, reply.status, body)
        self.cookie = reply.getheader("set-cookie", self.cookie).split(";")[0]
        return json.loads(body)


def eventually(attempt):
    """Tries for a minute, while the server starts or a mail is on its way."""
    for _ in range(600):
        try:
            return attempt()
        except (ConnectionError, IndexError):
            time.sleep(0.1)
    return attempt()


def signed_in(email):
    person = Person()
    eventually(lambda: person.call("account/sign_in", email=email, password=PASSWORD))
    return person
