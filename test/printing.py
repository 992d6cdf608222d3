#!/usr/bin/env python3
"""Prints kolams from Chromium and counts the sheets, which the scenes in src/printing.tests can't do."""
import base64
import fcntl
import json
import os
import re
import shutil
import subprocess
import tempfile
import time

from serving import ACCOUNT, URL, call, cookies, start

CHROMIUM = os.environ.get("CHROME_PATH") or shutil.which("chromium")
PAPERS = {"A4": {"paperWidth": 8.27, "paperHeight": 11.69}, "US Letter": {"paperWidth": 8.5, "paperHeight": 11}}
GRIDS = [("rectangle", 9, 7), ("diamond", 9, 9), ("rectangle", 15, 15), ("rectangle", 3, 15), ("rectangle", 15, 3)]


class Tab:
    """Drives Chromium by its DevTools protocol, which it reads on descriptor 3 and writes on 4."""

    def __init__(self, profile):
        (its_input, commands), (replies, its_output) = os.pipe(), os.pipe()

        def connect():
            for number, end in enumerate([fcntl.fcntl(it, fcntl.F_DUPFD, 5) for it in (its_input, its_output)], 3):
                os.dup2(end, number)

        flags = ["--headless", "--no-sandbox", "--no-proxy-server", "--disable-background-networking"]
        self.process = subprocess.Popen(
            [CHROMIUM, *flags, "--remote-debugging-pipe", f"--user-data-dir={profile}"],
            preexec_fn=connect,
            close_fds=False,
            stderr=subprocess.DEVNULL,
        )
        os.close(its_input)
        os.close(its_output)
        self.commands, self.replies, self.unread, self.session = commands, replies, b"", {}
        target = self.send("Target.createTarget", url="about:blank")
        self.session = self.send("Target.attachToTarget", flatten=True, **target)
        for cookie in cookies:
            self.send("Network.setCookie", name=cookie.name, value=cookie.value, url=URL, secure=cookie.secure)

    def send(self, method, **params):
        os.write(self.commands, json.dumps({"id": 1, "method": method, "params": params} | self.session).encode() + b"\0")
        while True:
            while b"\0" not in self.unread:
                received = os.read(self.replies, 1 << 20)
                assert received, "Chromium has stopped"
                self.unread += received
            message, self.unread = self.unread.split(b"\0", 1)
            reply = json.loads(message)
            if "id" in reply:
                assert "error" not in reply, reply
                return reply["result"]

    def wait_for(self, condition):
        for _ in range(600):
            if self.send("Runtime.evaluate", expression=f"Boolean({condition})")["result"].get("value"):
                return
            time.sleep(0.1)
        raise SystemExit(f"the page never had {condition}")

    def visit(self, path):
        self.send("Page.navigate", url=URL + path)
        self.wait_for(f"location.pathname == '{path}' && document.querySelector('.dots')?.checkVisibility()")

    def count_sheets(self, paper, landscape):
        pdf = base64.b64decode(self.send("Page.printToPDF", landscape=landscape, **paper)["data"])
        return len(re.findall(rb"/Type /Page\b", pdf))

    def close(self):
        os.close(self.commands)  # Chromium ends when its input does.
        self.process.wait(60)


def finished_kolam(title, shape, columns, rows):
    """Crossing along every row and down the middle makes one line."""
    grid = {"shape": shape, "columns": columns, "rows": rows, "symmetry": "mirror"}
    id = call("kolams/create", title=title, grid=grid, start="rings", family_names=["Iyer"])
    call("invitations/accept", code=call("invitations/codes", kolam_id=id)[0]["code"])
    section = call("kolams/show", id=id)["families"][0]["section"]
    changes = [{"gap": gap, "choice": "cross"} for gap in section if gap["y"] % 2 == 0 or gap["x"] == 0]
    call("saving/save", kolam_id=id, changes=changes, shown={"before": 2, "after": 1})
    assert call("saving/history", kolam_id=id)[0]["outcome"]["after"] == 1
    return f"/kolams/{id}"


def expect_one_sheet(tab, what):
    for name, paper in PAPERS.items():
        for landscape in (True, False):
            sheets = tab.count_sheets(paper, landscape)
            assert sheets == 1, f"{what} takes {sheets} sheets of {name}, with landscape={landscape}"


def print_each_kind(tab):
    for grid in GRIDS:
        for title in ("Pongal", "W" * 80):
            path = finished_kolam(title, *grid)
            for screen in ("/history", "/families", ""):
                tab.visit(path + screen)
                expect_one_sheet(tab, f"{grid} called {title}, on {screen or 'the board'},")
            tab.send("Runtime.evaluate", expression="document.querySelector('[aria-label=\"Zoom in\"]').click()")
            tab.wait_for("document.querySelector('.board svg[role=group]').style.getPropertyValue('--zoom') > 1")
            expect_one_sheet(tab, f"{grid} called {title}, zoomed in,")


def main():
    if not CHROMIUM:
        with open(os.environ["SKIP_FILE"], "w") as reason:
            return reason.write("Chromium isn't installed.")

    with tempfile.TemporaryDirectory(ignore_cleanup_errors=True) as folder:
        server = start(os.path.join(folder, "data"))
        try:
            call("account/sign_in", **ACCOUNT)
            tab = Tab(os.path.join(folder, "profile"))
            try:
                print_each_kind(tab)
            finally:
                tab.close()
        finally:
            server.kill()
            server.wait()


if __name__ == "__main__":
    main()
