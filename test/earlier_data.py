#!/usr/bin/env python3
"""Starts the built server on data that was saved before there were take-downs.

In that release, Marton posted "Dusk", "Tram", "Fog" and "Noon", and Anna ticked the first three. He
then withdrew "Tram", and picked "Noon" over "Dusk".
"""
import pathlib
import subprocess
import tempfile

from built_server import eventually, server, signed_in

SAVED = pathlib.Path(__file__).resolve().parent / "fixtures" / "before_take_downs.tar.gz"


def the_scene(client):
    [scene] = client.call("schedule/all")["scenes"]
    return scene


def counts(client):
    scene = the_scene(client)
    return tuple(scene[count] for count in ["to_build", "built", "on_hold", "to_take_down"])


def board(client):
    return client.call("boards/of_scene", scene_id=the_scene(client)["id"])


def mails(folder):
    return pathlib.Path(folder, "log").read_text().count("mail: not sent, to")


with tempfile.TemporaryDirectory() as folder:
    subprocess.run(["tar", "-xzf", SAVED, "--no-same-owner", "-C", folder], check=True)
    with server(folder):
        anna, marton = signed_in("anna"), signed_in("marton")
        assert counts(anna) == (1, 1, 0, 2)
        notes = [take_down["note"] for take_down in board(marton)["take_downs"]]
        shown = [(note["text"], note["label"], note["built_by"]) for note in notes]
        assert shown == [("Dusk", "", "anna"), ("Tram", "", "anna")], shown
        assert anna.call("take_downs/mark_down", id=notes[0]["id"])

    with server(folder):
        assert counts(anna) == (1, 1, 0, 1)

        # A new take-down's mail would come after any that the starts had queued.
        [fog] = [note for note in board(marton)["notes"] if note["text"] == "Fog"]
        assert mails(folder) == 0
        marton.call("notes/withdraw", id=fog["id"])
        assert eventually(lambda: mails(folder)) == 1

        # A note from then has never moved, and can, even though it was picked.
        [noon] = [note for note in board(marton)["notes"] if note["text"] == "Noon"]
        assert noon.get("moved_from") is None
        number = the_scene(marton)["number"]
        roof = marton.call("scenes/add", slate={"number": "99", "title": "Roof", "shoots_on": None})
        marton.call("notes/move", id=noon["id"], scene_id=roof)

    with server(folder):
        assert marton.call("boards/of_scene", scene_id=roof)["notes"] == [{**noon, "moved_from": number}]
