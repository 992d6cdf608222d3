#!/usr/bin/env python3
"""Starts on data that was saved before kolams had their own names for people.

Ann organizes its one kolam, and another Ann is in Iyer and made the first save. Five Ilas have been
in Rao. Four have left, and each left one trace: a save, an agreement, a refusal or an open proposal.
Every password is "a-password"."""
import os
import tarfile
import tempfile

from serving import call, start


def names_shown():
    call("account/sign_in", email="ann2@example.com", password="a-password")
    id = call("kolams/list")[0]["id"]
    kolam, saves = call("kolams/show", id=id), call("saving/history", kolam_id=id)
    assert [save["outcome"]["after"] for save in saves] == [4, 5, 7]
    return {
        "organizer": kolam["organizer"],
        "members": [member["name"] for family in kolam["families"] for member in family["members"]],
        "saves": [save["person"] for save in saves],
        "agreed": saves[0]["agreed"][0]["person"],
        "sender": kolam["proposals"][0]["person"],
        "refused": kolam["my_last_ending"]["refused"][0],
    }


EXPECTED = {
    "organizer": "Ann",
    "members": ["Ann (2)", "Ila (3)"],
    "saves": ["Ann (2)", "Ila", "Ann (2)"],
    "agreed": "Ila (2)",
    "sender": "Ila (4)",
    "refused": "Ila (5)",
}

with tempfile.TemporaryDirectory() as folder:
    data = os.path.join(folder, "data")
    with tarfile.open(os.path.join(os.path.dirname(__file__), "before_kolam_names.tar.gz")) as saved:
        saved.extractall(data)
    for _ in range(2):
        server = start(data)
        try:
            assert names_shown() == EXPECTED, names_shown()
        finally:
            server.kill()
            server.wait()
