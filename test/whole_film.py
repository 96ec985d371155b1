#!/usr/bin/env python3
"""Puts a whole feature film through the built server, kills it, and reads the totals back."""
import statistics
import tempfile
import time

from built_server import SECONDS_TAKEN, hire, invite, server, signed_in

CREW, SCENES, NOTES_PER_SCENE = 150, 200, 10


def build_in_vain(head, artist, two_notes, heir):
    """Leaves two take-downs: one that's open, and one that's kept for `heir`."""
    for note_id in two_notes:
        artist.call("notes/set_built", id=note_id, is_built=True)
        artist.call("notes/set_label", id=note_id, change={"was": "", "now": "é" * 100})
        head.call("notes/withdraw", id=note_id)
        assert artist.call("take_downs/mark_down", id=note_id)
        artist.call("take_downs/reopen", id=note_id)
    assert artist.call("take_downs/keep", id=note_id, note_id=heir)


def shoot(folder):
    producer = signed_in("producer")
    top = producer.call("account/me")["id"]
    artist, _ = hire(folder, producer, "artist", "artist", top)
    head, head_id = hire(folder, producer, "head", "head", top)

    # The rest of the crew is one long line above the head, which is the slowest tree to climb.
    line_end = top
    for number in range(CREW - 3):
        line_end = invite(producer, f"crew{number}", "assistant", line_end)
    producer.call("crew/move", id=head_id, boss_id=line_end)

    last_scene_id = None
    for number in range(SCENES):
        slate = {"number": str(number), "title": "A scene", "shoots_on": None}
        scene_id = head.call("scenes/add", slate=slate)
        notes = [
            (head, producer)[i % 2].call("notes/post", scene_id=scene_id, text=f"{i}".ljust(1000, "é"))
            for i in range(NOTES_PER_SCENE)
        ]
        artist.call("conflicts/pair", first=notes[0], second=notes[1], reason="")
        settled = artist.call("conflicts/pair", first=notes[2], second=notes[3], reason="")
        seen = producer.call("conflicts/one", id=settled)["question"]
        producer.call("rulings/settle", seen=seen, choice={"pick": notes[2]}, remark="")
        for is_built in [True, False]:
            artist.call("notes/set_built", id=notes[4], is_built=is_built)
        head.call("notes/withdraw", id=head.call("notes/post", scene_id=scene_id, text="A slip"))
        build_in_vain(head, artist, [notes[6], notes[8]], heir=notes[5])

        # A note goes to the scene before this one, and comes back.
        if last_scene_id:
            stray = head.call("notes/post", scene_id=scene_id, text=f"For {number}".ljust(1000, "é"))
            for destination in [last_scene_id, scene_id]:
                head.call("notes/move", id=stray, scene_id=destination)
            head.call("notes/withdraw", id=stray)
        last_scene_id = scene_id

    # Every open conflict passes to an invitee, and then back.
    for new_top in [line_end, top]:
        timed(producer, "crew/put_at_top", id=new_top)
        assert timed(artist, "inbox/awaited_invitees") == ([] if new_top == top else [line_end])


def late_ms(export):
    """Returns what a call usually took in the last quarter of the film."""
    seconds = SECONDS_TAKEN[export]
    return statistics.median(seconds[len(seconds) * 3 // 4 :]) * 1000


def check_speed():
    """Everyone else waits while a change is saved, so a change to one scene mustn't pay for the rest.

    Adding a scene is the yardstick, since it was timed on the same disk under the same load.
    """
    yardstick = late_ms("scenes/add")
    changes = ["notes/post", "notes/set_built", "notes/withdraw", "conflicts/pair", "rulings/settle"]
    changes += ["notes/set_label", "take_downs/mark_down", "take_downs/reopen", "take_downs/keep"]
    changes += ["notes/move"]
    for export in ["scenes/add", *changes]:
        print(f"{export}: {late_ms(export):.1f} ms")
    too_slow = [export for export in changes if late_ms(export) > 5 * yardstick]
    assert not too_slow, too_slow


def timed(client, export, **arguments):
    started = time.monotonic()
    result = client.call(export, **arguments)
    print(f"{export}: {(time.monotonic() - started) * 1000:.0f} ms")
    return result


def check_totals():
    producer = signed_in("producer")
    scenes = timed(producer, "schedule/all")["scenes"]
    columns = ["to_build", "built", "on_hold", "to_take_down", "waiting_for"]
    rows = [tuple(scene[column] for column in columns) for scene in scenes]
    assert rows == [(NOTES_PER_SCENE - 6, 1, 2, 1, "Producer")] * SCENES
    assert timed(producer, "inbox/waiting_for_me") == SCENES
    inbox = timed(producer, "inbox/all")
    assert (len(inbox["open"]), len(inbox["settled"])) == (SCENES, 50)
    assert len(timed(producer, "crew/chart")) == CREW

    invitee = f"crew{CREW - 4}"
    for pile, expected in [("open", [("Producer", invitee), (invitee, "Producer")]), ("settled", [])]:
        for conflict in inbox[pile]:
            lines = producer.call("handovers/of_conflict", id=conflict["id"])
            assert [(line["from"], line["to"]) for line in lines] == expected


with tempfile.TemporaryDirectory() as folder:
    with server(folder):
        shoot(folder)
        check_speed()
    with server(folder):
        check_totals()
