#!/usr/bin/env python3
# Opens the built server's screens in Chromium, and measures where each letter is drawn. A scene can
# only measure whole elements, which doesn't show the order of the words in them.
import fcntl, itertools, json, os, re, shutil, subprocess, sys, time

url = os.environ["URL"]
account = {"email": "admin@example.com", "password": "a-long-password"}


def eventually(find, what):
    deadline = time.monotonic() + 60
    while not (found := find()):
        assert time.monotonic() < deadline, f"gave up waiting for {what}"
        time.sleep(0.05)
    return found


# Gives each visible run of text as a list of its letters, in the order that they're written.
find_paragraphs = r"""(() => {
  const paragraphs = new Map(), range = document.createRange()
  const nodes = document.createTreeWalker(document.body, NodeFilter.SHOW_TEXT)
  for (let node; node = nodes.nextNode();) {
    let block = node.parentElement
    if (block.closest("textarea, .sr-only, .avatar")) continue
    while (getComputedStyle(block).display.startsWith("inline")) block = block.parentElement
    if (!paragraphs.has(block)) paragraphs.set(block, [])
    for (const {0: letter, index} of node.data.matchAll(/[^\s\p{C}]/gu)) {
      range.setStart(node, index)
      range.setEnd(node, index + letter.length)
      const {x, width, top, bottom} = range.getBoundingClientRect()
      if (width) paragraphs.get(block).push([letter, x + width / 2, top, bottom])
    }
  }
  return [...paragraphs.values()]
})()"""


class Paragraph:
    def __init__(self, letters):
        self.letters, self.text = letters, "".join(letter[0] for letter in letters)

    def places_of(self, words):
        shown = "".join(c for c in words if c.isprintable() and not c.isspace())
        return [range(*found.span()) for found in re.finditer(re.escape(shown), self.text)]

    def share_a_line(self, i, j):
        (_, _, top, bottom), (_, _, other_top, other_bottom) = self.letters[i], self.letters[j]
        return top < (other_top + other_bottom) / 2 < bottom

    def x(self, i):
        return self.letters[i][1]

    # The app's own words run from left to right, and each name or wording that was typed stays in
    # its place among them. One with no hidden marks also runs the way that its first letter does.
    def expect_in_order(self, typed):
        piece = list(range(len(self.letters)))
        for text in typed:
            for places in self.places_of(text):
                piece[places.start:places.stop] = [places.start] * len(places)
                first, last = places[0], places[-1]
                if text.isprintable() and self.share_a_line(first, last):
                    is_rightward = self.x(first) < self.x(last)
                    assert is_rightward == text[0].isascii(), f"{text!r} is backwards"

        for i, j in itertools.combinations(range(len(piece)), 2):
            if piece[i] != piece[j] and self.share_a_line(i, j):
                assert self.x(i) < self.x(j), f"{self.text!r} is drawn out of order"


class Page:
    def __init__(self, program):
        (commands, self.commands), (self.replies, replies) = os.pipe(), os.pipe()

        # Chromium looks for its pipes at descriptors 3 and 4.
        def pass_pipes():
            reading, writing = (fcntl.fcntl(pipe, fcntl.F_DUPFD, 5) for pipe in (commands, replies))
            os.dup2(reading, 3)
            os.dup2(writing, 4)

        flags = ["--headless", "--remote-debugging-pipe", "--user-data-dir=profile"]
        flags += ["--no-sandbox"] if os.getuid() == 0 else []  # It won't start as root otherwise.
        self.process = subprocess.Popen(
            [program, *flags], preexec_fn=pass_pipes, close_fds=False, stderr=subprocess.DEVNULL)
        os.close(commands)
        os.close(replies)
        self.unread, self.sent, self.session = b"", 0, {}
        target = self.send("Target.createTarget", url="about:blank")
        self.session = self.send("Target.attachToTarget", flatten=True, **target)
        self.send("Emulation.setDeviceMetricsOverride",
                  width=1366, height=900, deviceScaleFactor=1, mobile=False)

    def send(self, method, **params):
        self.sent += 1
        command = {"id": self.sent, "method": method, "params": params, **self.session}
        os.write(self.commands, json.dumps(command).encode() + b"\0")
        while True:
            while b"\0" not in self.unread:
                self.unread += os.read(self.replies, 1 << 20) or sys.exit("Chromium has stopped")
            message, self.unread = self.unread.split(b"\0", 1)
            if (reply := json.loads(message)).get("id") == self.sent:
                assert "result" in reply and "exceptionDetails" not in reply["result"], reply
                return reply["result"]

    def run(self, code):
        options = {"awaitPromise": True, "returnByValue": True}
        return self.send("Runtime.evaluate", expression=code, **options)["result"].get("value")

    def call(self, export, **arguments):
        status, body = self.run(f"""fetch("/_calls/{export}", {{
          method: "POST",
          headers: {{"content-type": "application/json", "idempotency-key": crypto.randomUUID()}},
          body: {json.dumps(json.dumps(arguments))},
        }}).then(async reply => [reply.status, await reply.text()])""")
        assert status == 200, f"{export} got {status}: {body}"
        return json.loads(body)

    def wait_for(self, text):
        eventually(lambda: text in (self.run("document.body?.innerText") or ""), text)

    def visit(self, path, text):
        self.send("Page.navigate", url=url + path)
        self.wait_for(text)

    # Presses the last button whose label starts this way, and waits for the page to show `text`.
    def press(self, label, text):
        self.run(f"""[...document.querySelectorAll("button")]
          .findLast(it => (it.ariaLabel ?? it.textContent).startsWith({json.dumps(label)}))
          .click()""")
        self.wait_for(text)

    def paragraphs(self):
        return [Paragraph(letters) for letters in self.run(find_paragraphs)]

    # Checks each paragraph that has all of these words, of which there have to be `count`.
    def expect_left_to_right(self, words, count):
        having = [it for it in self.paragraphs() if all(it.places_of(word) for word in words)]
        assert len(having) == count, f"{len(having)} paragraphs have {words}"
        for paragraph in having:
            drawn = sorted(words, key=lambda word: paragraph.x(paragraph.places_of(word)[0][0]))
            assert drawn == words, f"{words} is drawn as {drawn}"


def add_editor(page, name, email):
    page.call("people/invite", name=name, email=email, role="editor")
    link = re.escape(email) + r".*?/reset#([\w.-]+)"
    mail = eventually(lambda: re.search(link, open("server.log").read(), re.S), "an invitation")
    page.call("reset/set_password", code=mail[1], password=account["password"])
    return next(person["id"] for person in page.call("people/list") if person["email"] == email)


def add_hours(page, editor_id, days_on, start, end):
    day, times = page.call("rota/week")["days"][days_on], {"from": start, "to": end}
    plan = {"editor_id": editor_id, "day": day, "repeat": "once", "times": times}
    page.call("rota/add", plan=plan)


def change_slot(page, export, **arguments):
    slot = page.call("board/tonight")["slots"][0]
    page.call(export, id=slot["id"], seen=slot["revision"], **arguments)


mixed_wording = "شاهد BBC الليلة!"
colleagues = ["مريم", "שרה"]

# A person's name, a slot's name and some wording. The later ones end a paragraph, or leave the
# marks that set a direction unmatched.
samples = [
    ("نور Ali 2", "ספורט 1!", "עכשיו: BBC 2"),
    ("Dov כהן", "BBC عربي", "Watch الأخبار now!"),
    ("Avi\u2029לוי", "Kids\u2069\u202eטף", "Soon\u2069\u202e on air"),
    ("Eli\x85גל", "\u2067\u2067Film\u202c", "\u2067Next\u2029הלילה"),
]


# Beside a right-to-left name, a day shift mustn't be drawn as if it ran overnight.
def hours_and_wording_read_in_order(page, slot_id, editor_ids):
    add_hours(page, editor_ids[0], 2, "14:00", "23:00")
    add_hours(page, editor_ids[1], 2, "09:00", "17:00")
    page.visit("/rota", "14:00–23:00")
    page.expect_left_to_right(["مريم", "14:00", "23:00"], 1)
    page.expect_left_to_right(["שרה", "09:00", "17:00"], 1)
    page.press("Remove مريم", "Remove these hours?")
    page.expect_left_to_right(["مريم", "14:00", "23:00"], 2)

    from_the_left = ["!", "الليلة", "BBC", "شاهد"]
    change_slot(page, "wording/replace", expires=None, wording=mixed_wording)
    page.visit(f"/history/{slot_id}", "newest first")
    page.expect_left_to_right(from_the_left, 1)
    for dialog in ["Replace", "Confirm", "Line up"]:
        page.visit("/", "Line up")
        page.press(dialog, "When does it stop being true?")
        page.expect_left_to_right(from_the_left, 2)


def nothing_typed_reorders_a_screen(page, slot_id, name, slot_name, wording):
    typed = [name, slot_name, mixed_wording, *colleagues, *(sample[2] for sample in samples)]

    def check():
        for paragraph in page.paragraphs():
            paragraph.expect_in_order(typed)

    def visit(path, text):
        page.visit(path, text)
        check()

    def press(label, text):
        page.press(label, text)
        check()

    def rename_slot(to):
        was = page.call("slots/list")[0]["name"]
        page.call("slots/rename", id=slot_id, name={"was": was, "now": to})

    page.call("account/rename", name={"was": page.call("account/my_name"), "now": name})
    rename_slot(slot_name)
    soon = page.call("board/tonight")["now"] + 100
    change_slot(page, "wording/replace", expires=soon, wording=wording, cancels_waiting=True)
    change_slot(page, "line_ups/add_wording", starts=soon - 10, expires=soon, wording=wording)

    visit("/", "Next in")
    press("Confirm", "will last")
    change_slot(page, "wording/confirm", expires=soon)
    page.wait_for("Carry on from this")
    press("Confirm it will last", "since you looked")
    press("Carry on from this", "will last")
    press("Confirm it will last", "is confirmed")
    press("Undo", "is undone")
    press("Line up", "Line it up")
    page.run("document.querySelector('textarea').focus()")
    page.send("Input.insertText", text=mixed_wording)
    assert page.run("getComputedStyle(document.querySelector('textarea')).direction") == "rtl"
    page.run("document.querySelector('dialog [type=checkbox]').click()")
    change_slot(page, "line_ups/add_take_down", starts=soon)
    page.wait_for("Carry on from this")
    press("Carry on from this", "Line it up")
    press("Line it up", "already has a change")

    # What was typed and not saved is quoted after a reload.
    visit("/", "You had typed")

    change_slot(page, "wording/take_down")
    visit("/slots", "Rename")
    press("Rename", "Save")
    page.send("Input.insertText", text="Mine")
    rename_slot(f"{slot_name} ")
    press("Save", "Keep mine")
    press("Cancel", "Retire")
    press("Retire", "Cancel those first")
    visit(f"/history/{slot_id}", "newest first")
    visit("/review", "By slot")
    visit("/people", "Invite someone")
    press("Disable", "taken off the rota")
    visit("/rota", "14:00–23:00")
    press(f"Change {name}", "Save hours")
    press("Cancel", "14:00–23:00")
    press(f"Remove {name}", "Remove these hours?")


commands = ["chromium", "chromium-browser", "google-chrome", "chrome-headless-shell"]
places = [*map(os.environ.get, ["CHROME", "CHROME_PATH"]), *map(shutil.which, commands)]
chromium = next(filter(None, places), None)
assert chromium, "Chromium isn't on the PATH, so set CHROME_PATH"

settings = {"ADMIN_EMAIL": account["email"], "ADMIN_PASSWORD": account["password"], "SMTP": "log"}
server = subprocess.Popen(os.environ["PROGRAM"], env=os.environ | settings,
                          stdout=subprocess.PIPE, stderr=open("server.log", "w"))
running = [server]
try:
    assert server.stdout.readline().startswith(b"ready")
    page = Page(chromium)
    running.append(page.process)
    page.visit("/", "Sign in")
    page.call("account/sign_in", **account)
    slot_id = page.call("slots/add", name="Sport")
    editor_ids = [add_editor(page, name, f"ed{i}@example.com") for i, name in enumerate(colleagues)]
    hours_and_wording_read_in_order(page, slot_id, editor_ids)

    # All three are next in, so the board lists their names together.
    for editor_id in [None, *editor_ids]:
        add_hours(page, editor_id, 1, "07:00", "08:00")
    for sample in samples:
        nothing_typed_reorders_a_screen(page, slot_id, *sample)
finally:
    for process in running:
        process.terminate()
        process.wait()
