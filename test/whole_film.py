#!/usr/bin/env python3
"""Puts a whole feature film through the built server, kills it, and reads the totals back."""
import collections
import contextlib
import http.client
import json
import os
import re
import statistics
import subprocess
import tempfile
import time

CREW, SCENES, NOTES_PER_SCENE = 150, 200, 10
PASSWORD = "a-long-password"
PORT = int(os.environ["PORT"])
SECONDS_TAKEN = collections.defaultdict(list)  # by export


def eventually(attempt):
    for _ in range(300):
        with contextlib.suppress(OSError):
            if found := attempt():
                return found
        time.sleep(0.1)
    raise TimeoutError("the server did nothing for 30 seconds")


def is_up():
    connection = http.client.HTTPConnection("127.0.0.1", PORT)
    connection.request("GET", "/healthz")
    return connection.getresponse().status == 200


@contextlib.contextmanager
def server(folder):
    settings = {"ADMIN_EMAIL": "producer@example.com", "ADMIN_PASSWORD": PASSWORD, "SMTP": "log"}
    with open(f"{folder}/log", "a") as log:
        env = {**os.environ, **settings, "DATA": f"{folder}/data"}
        process = subprocess.Popen([os.environ["PROGRAM"]], env=env, stdout=log, stderr=log)
    try:
        eventually(is_up)
        yield
    finally:
        process.kill()
        process.wait()


class Client:
    cookie = ""

    def call(self, export, **arguments):
        connection = http.client.HTTPConnection("127.0.0.1", PORT, timeout=30)
        headers = {
            "content-type": "application/json",
            "origin": f"http://127.0.0.1:{PORT}",
            "cookie": self.cookie,
        }
        started = time.monotonic()
        connection.request("POST", f"/_calls/{export}", json.dumps(arguments), headers)
        reply = connection.getresponse()
        body = reply.read()
        SECONDS_TAKEN[export].append(time.monotonic() - started)
        connection.close()
        assert reply.status < 300, (export, reply.status, body)
        self.cookie = reply.getheader("set-cookie", self.cookie).split(";")[0]
        return json.loads(body or "null")


def signed_in(name):
    client = Client()
    client.call("account/sign_in", email=f"{name}@example.com", password=PASSWORD)
    return client


def invite(producer, name, role, boss_id):
    invitation = {"name": name, "job": "", "email": f"{name}@example.com", "role": role}
    producer.call("people/invite", invitation={**invitation, "boss_id": boss_id})
    accounts = producer.call("people/list")
    return next(account["id"] for account in accounts if account["email"] == invitation["email"])


def mailed_codes(folder):
    with open(f"{folder}/log") as log:
        return re.findall(r"/reset#([\w.-]+)", log.read())


def hire(folder, producer, name, role, boss_id):
    earlier = len(mailed_codes(folder))
    account_id = invite(producer, name, role, boss_id)
    code = eventually(lambda: mailed_codes(folder)[earlier:])[0]
    Client().call("reset/set_password", code=code, password=PASSWORD)
    return signed_in(name), account_id


def shoot(folder):
    producer = signed_in("producer")
    top = producer.call("account/me")["id"]
    artist, _ = hire(folder, producer, "artist", "artist", top)
    head, head_id = hire(folder, producer, "head", "head", top)

    # The rest of the crew is one long line above the head, which is the slowest tree to climb.
    line_end = top
    for number in range(CREW - 3):
        line_end = invite(producer, f"crew{number}", "assistant", line_end)
    producer.call("crew/move", id=head_id, boss_id=line_end)

    for number in range(SCENES):
        slate = {"number": str(number), "title": "A scene", "shoots_on": None}
        scene_id = head.call("scenes/add", slate=slate)
        notes = [
            (head, producer)[i % 2].call("notes/post", scene_id=scene_id, text=f"{i}".ljust(1000, "é"))
            for i in range(NOTES_PER_SCENE)
        ]
        artist.call("conflicts/pair", first=notes[0], second=notes[1], reason="")
        settled = artist.call("conflicts/pair", first=notes[2], second=notes[3], reason="")
        seen = producer.call("conflicts/one", id=settled)["question"]
        producer.call("rulings/settle", seen=seen, choice={"pick": notes[2]}, remark="")
        for is_built in [True, False]:
            artist.call("notes/set_built", id=notes[4], is_built=is_built)
        head.call("notes/withdraw", id=head.call("notes/post", scene_id=scene_id, text="A slip"))

    # Every open conflict passes to an invitee, and then back.
    for new_top in [line_end, top]:
        timed(producer, "crew/put_at_top", id=new_top)
        assert timed(artist, "inbox/awaited_invitees") == ([] if new_top == top else [line_end])


def late_ms(export):
    """Returns what a call usually took in the last quarter of the film."""
    seconds = SECONDS_TAKEN[export]
    return statistics.median(seconds[len(seconds) * 3 // 4 :]) * 1000


def check_speed():
    """Everyone else waits while a change is saved, so a change to one scene mustn't pay for the rest.

    Adding a scene is the yardstick, since it was timed on the same disk under the same load.
    """
    yardstick = late_ms("scenes/add")
    changes = ["notes/post", "notes/set_built", "notes/withdraw", "conflicts/pair", "rulings/settle"]
    for export in ["scenes/add", *changes]:
        print(f"{export}: {late_ms(export):.1f} ms")
    too_slow = [export for export in changes if late_ms(export) > 5 * yardstick]
    assert not too_slow, too_slow


def timed(client, export, **arguments):
    started = time.monotonic()
    result = client.call(export, **arguments)
    print(f"{export}: {(time.monotonic() - started) * 1000:.0f} ms")
    return result


def check_totals():
    producer = signed_in("producer")
    scenes = timed(producer, "schedule/all")["scenes"]
    rows = [(scene["to_build"], scene["on_hold"], scene["waiting_for"]) for scene in scenes]
    assert rows == [(NOTES_PER_SCENE - 3, 2, "Producer")] * SCENES
    assert timed(producer, "inbox/waiting_for_me") == SCENES
    inbox = timed(producer, "inbox/all")
    assert (len(inbox["open"]), len(inbox["settled"])) == (SCENES, 50)
    assert len(timed(producer, "crew/chart")) == CREW

    invitee = f"crew{CREW - 4}"
    for pile, expected in [("open", [("Producer", invitee), (invitee, "Producer")]), ("settled", [])]:
        for conflict in inbox[pile]:
            lines = producer.call("handovers/of_conflict", id=conflict["id"])
            assert [(line["from"], line["to"]) for line in lines] == expected


with tempfile.TemporaryDirectory() as folder:
    with server(folder):
        shoot(folder)
        check_speed()
    with server(folder):
        check_totals()
