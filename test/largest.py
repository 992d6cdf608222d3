#!/usr/bin/env python3
"""Solves the largest kolam in one save through the built server, starts as many more as one person
may, and finds them after a restart."""
import http.cookiejar
import json
import os
import subprocess
import tempfile
import time
import urllib.request
import uuid

URL = os.environ["URL"]
ACCOUNT = {"email": "admin@example.com", "password": "a-long-password"}
GRID = {"shape": "rectangle", "columns": 15, "rows": 15, "symmetry": "mirror"}
browser = urllib.request.build_opener(
    urllib.request.ProxyHandler({}), urllib.request.HTTPCookieProcessor(http.cookiejar.CookieJar())
)


def call(export, **arguments):
    headers = {"Content-Type": "application/json", "Idempotency-Key": str(uuid.uuid4())}
    request = urllib.request.Request(f"{URL}/_calls/{export}", json.dumps(arguments).encode(), headers)
    with browser.open(request, timeout=30) as reply:
        return json.loads(reply.read() or "null")


def start(data):
    settings = {"DATA": data, "ADMIN_EMAIL": ACCOUNT["email"], "ADMIN_PASSWORD": ACCOUNT["password"]}
    server = subprocess.Popen([os.environ["PROGRAM"]], env=os.environ | settings)
    for _ in range(300):
        try:
            browser.open(f"{URL}/healthz", timeout=1).close()
            return server
        except OSError:
            time.sleep(0.1)
    server.kill()
    raise SystemExit("the server didn't start")


def solve():
    id = call("kolams/create", title="Largest", grid=GRID, start="rings", family_names=["Iyer"])
    call("invitations/accept", code=call("invitations/codes", kolam_id=id)[0]["code"])

    # Crossing along every row and down the middle makes a comb, which is one line.
    section = call("kolams/show", id=id)["families"][0]["section"]
    comb = [gap for gap in section if gap["y"] % 2 == 0 or gap["x"] == 0]
    changes = [{"gap": gap, "choice": "cross" if gap in comb else "turn"} for gap in section]
    assert len(changes) == 217
    call("saving/save", kolam_id=id, changes=changes, shown={"before": 225, "after": 1})
    return id


def start_the_most():
    families = [f"Door {door}" for door in range(12)]
    for seed in range(99):
        call("kolams/create", title="More", grid=GRID, start={"woven": seed}, family_names=families)


def check(id):
    assert len(call("kolams/list")) == 100
    assert call("saving/history", kolam_id=id)[0]["outcome"] == {"before": 225, "after": 1}
    with browser.open(f"{URL}/kolams/{id}", timeout=30) as page:
        assert "You did it together!" in page.read().decode()


with tempfile.TemporaryDirectory() as folder:
    data = os.path.join(folder, "data")
    server = start(data)
    try:
        call("account/sign_in", **ACCOUNT)
        id = solve()
        start_the_most()
        server.kill()
        server.wait()
        server = start(data)
        check(id)
    finally:
        server.kill()
        server.wait()
