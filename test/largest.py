#!/usr/bin/env python3
"""Solves the largest kolam through the built server, once by a save and once by a proposal of
twelve families. Takes back the largest save, from beyond the latest 200. Starts as many more kolams
as one person may, and finds them after a restart."""
import os
import tempfile

from serving import ACCOUNT, URL, browser, call, start

GRID = {"shape": "rectangle", "columns": 15, "rows": 15, "symmetry": "mirror"}
FAMILIES = [f"Door {door}" for door in range(12)]


def comb(section):
    """Crossing along every row and down the middle makes a comb, which is one line."""
    return [{"gap": gap, "choice": "cross" if gap["y"] % 2 == 0 or gap["x"] == 0 else "turn"} for gap in section]


def solve():
    id = call("kolams/create", title="Largest", grid=GRID, start="rings", family_names=["Iyer"])
    call("invitations/accept", code=call("invitations/codes", kolam_id=id)[0]["code"])
    changes = comb(call("kolams/show", id=id)["families"][0]["section"])
    assert len(changes) == 217
    call("saving/save", kolam_id=id, changes=changes, shown={"before": 225, "after": 1})
    return id


def take_back_the_largest():
    """Crossing every gap leaves 15 loops. That's saved 201 times, and the first is taken back each time."""
    id = call("kolams/create", title="Regretted", grid=GRID, start="rings", family_names=["Iyer"])
    call("invitations/accept", code=call("invitations/codes", kolam_id=id)[0]["code"])
    changes = [{"gap": gap, "choice": "cross"} for gap in call("kolams/show", id=id)["families"][0]["section"]]
    first = None
    for _ in range(201):
        call("saving/save", kolam_id=id, changes=changes, shown={"before": 225, "after": 15})
        first = first or call("saving/history", kolam_id=id)[0]["id"]
        assert call("saving/take_back", kolam_id=id, id=first, shown={"before": 15, "after": 225})
    saves = call("saving/history", kolam_id=id, count=1000)
    assert len(saves) == 402 and len(saves[0]["changes"]) == 217 and saves[0]["took_back"]["family"] == "Iyer"
    assert call("kolams/show", id=id)["crossings"] == []


def as_each_family(id):
    for link in call("invitations/codes", kolam_id=id):
        call("invitations/accept", code=link["code"])
        yield
        call("invitations/leave", kolam_id=id)


def propose_the_most():
    """Every family proposes the comb, and they all stay open through a save and a sharing out."""
    id = call("kolams/create", title="Together", grid=GRID, start="rings", family_names=FAMILIES)
    families = call("kolams/show", id=id)["families"]
    changes = comb([gap for family in families for gap in family["section"]])
    for number, _ in enumerate(as_each_family(id)):
        call("proposals/send", kolam_id=id, changes=changes)
        if number == 11:
            spare = next(it["gap"] for it in comb(families[11]["section"]) if it["choice"] == "turn")
            for choice, before, after in [("cross", 225, 223), ("turn", 223, 225)]:
                shown = {"before": before, "after": after}
                call("saving/save", kolam_id=id, changes=[{"gap": spare, "choice": choice}], shown=shown)
    call("sections/share_out", kolam_id=id)
    return id


def agree_to_the_first(id):
    proposals = call("kolams/show", id=id)["proposals"]
    assert [len(it["needs"]) for it in proposals] == [12] * 12
    for _ in as_each_family(id):
        call("proposals/agree", kolam_id=id, id=proposals[0]["id"])
    entry = call("saving/history", kolam_id=id)[0]
    assert entry["outcome"] == {"before": 225, "after": 1} and len(entry["agreed"]) == 12
    assert call("kolams/show", id=id)["proposals"] == []


def start_the_most():
    for seed in range(97):
        call("kolams/create", title="More", grid=GRID, start={"woven": seed}, family_names=FAMILIES)


def check(id):
    assert len(call("kolams/list")) == 100
    assert call("saving/history", kolam_id=id)[0]["outcome"] == {"before": 225, "after": 1}
    with browser.open(f"{URL}/kolams/{id}", timeout=30) as page:
        assert "You did it together!" in page.read().decode()


with tempfile.TemporaryDirectory() as folder:
    data = os.path.join(folder, "data")
    server = start(data)
    try:
        call("account/sign_in", **ACCOUNT)
        id = solve()
        together = propose_the_most()
        take_back_the_largest()
        start_the_most()
        server.kill()
        server.wait()
        server = start(data)
        check(id)
        agree_to_the_first(together)
    finally:
        server.kill()
        server.wait()
