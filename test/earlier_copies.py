#!/usr/bin/env python3
"""Starts the built server on data that was saved before I, i, İ and ı were one letter.

In that release, Marton's "Kadıköy ferry" and Greta's "KADIKÖY FERRY" both stood on one scene. They
report to Ilona, and Anna is an artist.
"""
import pathlib
import subprocess
import tempfile

from built_server import Refused, server, signed_in

SAVED = pathlib.Path(__file__).resolve().parent / "fixtures" / "before_one_i.tar.gz"


def notes_seen(client, scene_id):
    notes = client.call("boards/of_scene", scene_id=scene_id)["notes"]
    return [(note["text"], note["status"]) for note in notes]


def refusal_of_post(client, scene_id, text):
    try:
        client.call("notes/post", scene_id=scene_id, text=text)
    except Refused as refused:
        return refused.body
    raise AssertionError(f"{text} was saved")


with tempfile.TemporaryDirectory() as folder:
    subprocess.run(["tar", "-xzf", SAVED, "--no-same-owner", "-C", folder], check=True)
    with server(folder):
        anna, ilona, marton = map(signed_in, ["anna", "ilona", "marton"])
        [scene_id] = [scene["id"] for scene in anna.call("schedule/all")["scenes"]]
        assert notes_seen(anna, scene_id) == [("KADIKÖY FERRY", "stands"), ("Kadıköy ferry", "stands")]
        assert "That note already stands" in refusal_of_post(marton, scene_id, "kadiköy ferry")

        gretas, martons = [note["id"] for note in anna.call("boards/of_scene", scene_id=scene_id)["notes"]]
        conflict_id = anna.call("conflicts/pair", first=martons, second=gretas, reason="")
        seen = ilona.call("conflicts/one", id=conflict_id)["question"]
        ilona.call("rulings/settle", seen=seen, choice={"pick": gretas}, remark="")

    with server(folder):
        assert notes_seen(anna, scene_id) == [("KADIKÖY FERRY", "stands")]
