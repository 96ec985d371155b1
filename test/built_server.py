"""Starts the built server and calls it, for the scripts beside this file."""
import collections
import contextlib
import http.client
import json
import os
import re
import subprocess
import time

PASSWORD = "a-long-password"
PORT = int(os.environ["PORT"])
SECONDS_TAKEN = collections.defaultdict(list)  # by export


def eventually(attempt):
    for _ in range(300):
        with contextlib.suppress(OSError):
            if found := attempt():
                return found
        time.sleep(0.1)
    raise TimeoutError("the server did nothing for 30 seconds")


def is_up():
    connection = http.client.HTTPConnection("127.0.0.1", PORT)
    connection.request("GET", "/healthz")
    return connection.getresponse().status == 200


@contextlib.contextmanager
def server(folder):
    settings = {"ADMIN_EMAIL": "producer@example.com", "ADMIN_PASSWORD": PASSWORD, "SMTP": "log"}
    with open(f"{folder}/log", "a") as log:
        env = {**os.environ, **settings, "DATA": f"{folder}/data"}
        process = subprocess.Popen([os.environ["PROGRAM"]], env=env, stdout=log, stderr=log)
    try:
        eventually(is_up)
        yield
    finally:
        process.kill()
        process.wait()


class Refused(Exception):
    """The server didn't accept a call."""

    def __init__(self, export, status, body):
        super().__init__(f"{export} got {status}: {body}")
        self.body = body


class Client:
    cookie = ""

    def call(self, export, **arguments):
        connection = http.client.HTTPConnection("127.0.0.1", PORT, timeout=30)
        headers = {
            "content-type": "application/json",
            "origin": f"http://127.0.0.1:{PORT}",
            "cookie": self.cookie,
        }
        started = time.monotonic()
        connection.request("POST", f"/_calls/{export}", json.dumps(arguments), headers)
        reply = connection.getresponse()
        body = reply.read()
        SECONDS_TAKEN[export].append(time.monotonic() - started)
        connection.close()
        if reply.status >= 300:
            raise Refused(export, reply.status, body.decode())
        self.cookie = reply.getheader("set-cookie", self.cookie).split(";")[0]
        return json.loads(body or "null")


def signed_in(name):
    client = Client()
    client.call("account/sign_in", email=f"{name}@example.com", password=PASSWORD)
    return client


def invite(producer, name, role, boss_id):
    invitation = {"name": name, "job": "", "email": f"{name}@example.com", "role": role}
    producer.call("people/invite", invitation={**invitation, "boss_id": boss_id})
    accounts = producer.call("people/list")
    return next(account["id"] for account in accounts if account["email"] == invitation["email"])


def mailed_codes(folder):
    with open(f"{folder}/log") as log:
        return re.findall(r"/reset#([\w.-]+)", log.read())


def hire(folder, producer, name, role, boss_id):
    earlier = len(mailed_codes(folder))
    account_id = invite(producer, name, role, boss_id)
    code = eventually(lambda: mailed_codes(folder)[earlier:])[0]
    Client().call("reset/set_password", code=code, password=PASSWORD)
    return signed_in(name), account_id
