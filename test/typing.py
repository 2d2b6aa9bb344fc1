#!/usr/bin/env python3
"""Types into the built page's forms in Chromium, with large books and a real clock.

A page test's clock stands still while the page works, so it can't tell that a key was slow.
"""
import calendar
import contextlib
import fcntl
import functools
import http.server
import json
import os
import shutil
import subprocess
import sys
import tempfile
import threading
import time

TARIFF = {
    "free_days": 7,
    "rates": {"steps": [{"from_age": age, "rate": rate} for age, rate in [(1, 2.5), (31, 4), (61, 6.5)]]},
    "handling_in": 18, "handling_out": 0.6, "minimum": 750, "vat_percent": 5,
}


def large_books():
    """Five years of 140 lots a month, which leave 20 cartons at a time. December isn't issued."""
    parties = {"from": {"name": "Dock Nine", "address": ""}, "to": {"name": "Muscat Marine", "address": ""}}
    entries, issued = [], []

    def enter(date, movement):
        entries.append({"id": len(entries) + 1, "date": date, "movement": movement})

    for year in range(2022, 2027):
        for number in range(1, 13):
            month = f"{year}-{number:02}"
            for lot in range(140):
                goods, day = f"Goods {lot % 20}", lot // 10 + 1
                enter(f"{month}-{day:02}", {"arrival": {
                    "lot": f"L{len(entries)}", "goods": goods, "cartons": 60, "per_pallet": 20, "free_days": 7,
                }})
                for later in [4, 8] if lot < 3 else [4, 8, 12]:
                    enter(f"{month}-{day + later:02}", {"withdrawal": {
                        "source": {"oldest": goods}, "cartons": 20, "reference": "",
                    }})
            last_day = calendar.monthrange(year, number)[1]
            issued.append({"month": month, "on": f"{month}-{last_day}", "tariff": TARIFF, "parties": parties})

    account = {**parties["to"], "tariff": TARIFF, "journal": entries, "issued": issued[:-1]}
    return {"stet_version": 3, "warehouse": parties["from"], "accounts": [account]}


class Tab:
    """A tab of Chromium, driven over its debugging pipe."""

    def __init__(self, commands, replies):
        self.commands, self.replies, self.unread, self.count = commands, replies, b"", 0
        self.session = {}
        target = self.send("Target.createTarget", url="about:blank")
        self.session = self.send("Target.attachToTarget", flatten=True, **target)

    def send(self, method, **params):
        self.count += 1
        message = {"id": self.count, "method": method, "params": params, **self.session}
        os.write(self.commands, json.dumps(message).encode() + b"\0")
        while True:
            while b"\0" not in self.unread:
                self.unread += os.read(self.replies, 1 << 16) or sys.exit("Chromium has gone")
            line, self.unread = self.unread.split(b"\0", 1)
            reply = json.loads(line)
            if reply.get("id") == self.count:
                return reply["result"] if "result" in reply else sys.exit(f"{method}: {reply}")

    def run(self, script):
        reply = self.send("Runtime.evaluate", expression=script, returnByValue=True)
        assert "exceptionDetails" not in reply, (script, reply)
        return reply["result"].get("value")

    def text(self, selector):
        return self.run(f"document.querySelector({selector!r})?.innerText ?? ''")

    def wait_until(self, condition, what):
        deadline = time.monotonic() + 120
        while not condition():
            assert time.monotonic() < deadline, f"{what!r} never came: {self.text('dialog')}"
            time.sleep(0.05)

    def wait_for(self, selector, text):
        self.wait_until(lambda: text in self.text(selector), text)

    def click(self, name):
        """It waits for the button, which may be in a menu that's still opening."""
        button = f"""[...document.querySelectorAll('button, [role=menuitem]')]
            .find(it => (it.ariaLabel ?? it.textContent.trim()) == {name!r})"""
        self.wait_until(lambda: self.run(f"!!{button}"), name)
        self.run(f"{button}.click()")

    def field(self, label):
        return f"""[...document.querySelectorAll('dialog label')]
            .find(it => it.textContent.trim().startsWith({label!r})).querySelector('input, select')"""

    def fill(self, label, value):
        self.run(f"""{{ const it = {self.field(label)}; it.value = {value!r};
            for (const kind of ['input', 'change']) it.dispatchEvent(new Event(kind, {{bubbles: true}})) }}""")

    def press(self, key):
        """Returns the seconds that the page took over it."""
        start = time.monotonic()
        details = {"key": "Enter", "windowsVirtualKeyCode": 13} if key == "\r" else {"key": key}
        self.send("Input.dispatchKeyEvent", type="keyDown", text=key, **details)
        self.send("Input.dispatchKeyEvent", type="keyUp", **details)
        return time.monotonic() - start

    def type(self, label, text):
        self.run(f"{self.field(label)}.focus()")
        taken = sum(self.press(key) for key in text)
        assert self.run(f"{self.field(label)}.value") == text
        return taken


@contextlib.contextmanager
def open_tab(chromium, profile):
    (their_commands, commands), (replies, their_replies) = os.pipe(), os.pipe()

    # Chromium expects its pipe at descriptors 3 and 4.
    def place_pipe():
        ends = [fcntl.fcntl(end, fcntl.F_DUPFD, 10) for end in (their_commands, their_replies)]
        for place, end in zip((3, 4), ends):
            os.dup2(end, place)

    flags = ["--headless", "--remote-debugging-pipe", f"--user-data-dir={profile}", "--window-size=1280,900"]
    if os.geteuid() == 0:
        flags.append("--no-sandbox")  # Chromium won't start as root otherwise.
    with subprocess.Popen(
        [chromium, *flags], preexec_fn=place_pipe, close_fds=False, stderr=subprocess.DEVNULL,
    ) as browser:
        os.close(their_commands)
        os.close(their_replies)
        try:
            yield Tab(commands, replies)
        finally:
            browser.terminate()


def serve_site():
    class Quiet(http.server.SimpleHTTPRequestHandler):
        def log_message(self, *_):
            pass

    handler = functools.partial(Quiet, directory=os.environ["SITE"])
    server = http.server.ThreadingHTTPServer(("127.0.0.1", 0), handler)
    threading.Thread(target=server.serve_forever, daemon=True).start()
    return f"http://127.0.0.1:{server.server_port}/"


def open_large_books(tab, address, folder):
    """Returns the seconds that they take to open, once they've been restored."""
    backup = os.path.join(folder, "books.json")
    with open(backup, "w") as file:
        json.dump(large_books(), file, separators=(",", ":"))

    tab.send("Page.navigate", url=address)
    tab.wait_for("h1", "Al Noor")
    # The first screen comes as HTML, and its menus open only once the script has run.
    tab.wait_until(lambda: tab.run("document.readyState") == "complete", "the script")
    tab.click("Books")
    tab.click("Restore a backup…")
    tab.wait_for("dialog", "Choose a file")
    chooser = tab.send("Runtime.evaluate", expression="document.querySelector('input[type=file]')")
    tab.send("DOM.setFileInputFiles", files=[backup], objectId=chooser["result"]["objectId"])
    tab.wait_for("h1", "Muscat Marine")

    tab.run("document.querySelector('h1').remove()")
    start = time.monotonic()
    tab.send("Page.reload")
    tab.wait_for("h1", "Muscat Marine")
    return time.monotonic() - start


def try_three_texts(tab, opening):
    def type_in_time(label, text):
        taken = tab.type(label, text)
        print(f"{label}: {len(text)} keys took {taken:.2f} s", flush=True)
        assert taken <= opening, "that's longer than the books took to open"

    def save_and_find(text):
        tab.press("\r")
        tab.wait_for("tbody", text)

    tab.click("Add withdrawal")
    for label, value in [("Date", "2027-01-05"), ("Goods", "goods 0"), ("Cartons", "20")]:
        tab.fill(label, value)
    type_in_time("Reference", "Container to Dar es Salaam")
    save_and_find("Container to Dar es Salaam")

    tab.click("Rename goods")
    type_in_time("New name", "Ceylon tea")
    save_and_find("Ceylon tea")

    tab.click("Add service")
    for label, value in [("Date", "2026-11-20"), ("Quantity", "1"), ("Price each", "100.00")]:
        tab.fill(label, value)
    type_in_time("Service", "Relabeling in Arabic")
    tab.wait_for("dialog .effect", "November 2026 would be debited AED 105.00.")
    tab.press("\r")
    tab.wait_for(".waiting", "1 note waiting")


# Each form, with what makes it complete, so that it has figures to work out.
FORMS = [
    (["Add arrival"], {"Date": "2026-11-20", "Goods": "Rice", "Cartons": "40", "Cartons on": "20"}),
    (["Add withdrawal"], {"Date": "2027-01-05", "Goods": "goods 1", "Cartons": "2"}),
    (["Add service"], {"Date": "2026-11-20", "Service": "Sweeping", "Quantity": "1", "Price": "5"}),
    (["Rename goods"], {}),
    (["Tariff"], {}),
    (["Issue the notes"], {}),
    (["Traders", "Edit name and address…"], {}),
    (["Traders", "New trader…"], {}),
    (["Books", "Warehouse name and address…"], {}),
    (["Books", "Start empty books…"], {}),
]


def try_every_field(tab, opening):
    """A slow typist pauses after each key, so work that's only put off would still hold one up."""
    fields = "document.querySelectorAll('dialog :is(input:not([type], :disabled), textarea)')"
    for clicks, values in FORMS:
        for name in clicks:
            tab.click(name)
        tab.wait_for("dialog", "Cancel")
        for label, value in values.items():
            tab.fill(label, value)

        taken = []
        for at in range(tab.run(f"{fields}.length")):
            was = tab.run(f"{{ const it = {fields}[{at}]; it.focus(); it.select(); it.value }}")
            for key in was[:2] if was[:1].isdigit() else "Go":
                time.sleep(0.4)
                taken.append(tab.press(key))

        average = sum(taken) / len(taken)
        print(f"{clicks[-1]}: a key took {average:.3f} s, and the slowest {max(taken):.3f} s", flush=True)
        assert average <= opening / 20, "that's over a twentieth of what the books took to open"
        tab.click("Cancel")


def main():
    chromium = os.environ.get("CHROME_PATH") or shutil.which("chromium") or shutil.which("google-chrome")
    if not chromium:
        with open(os.environ["SKIP_FILE"], "w") as file:
            file.write("Chromium isn't on the PATH")
        return

    with tempfile.TemporaryDirectory(ignore_cleanup_errors=True) as folder:
        with open_tab(chromium, os.path.join(folder, "profile")) as tab:
            opening = open_large_books(tab, serve_site(), folder)
            print(f"The books opened in {opening:.2f} s", flush=True)
            tab.click("Movements")
            try_three_texts(tab, opening)
            try_every_field(tab, opening)


if __name__ == "__main__":
    main()
