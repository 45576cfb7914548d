#!/usr/bin/env python3
# Opens the built server's screens in Chromium, and measures where each letter is drawn. A scene can
# only measure whole elements, which doesn't show the order of the words in them.
import fcntl, json, os, re, shutil, subprocess, sys, time

url = os.environ["URL"]
account = {"email": "admin@example.com", "password": "a-long-password"}


def eventually(find, what):
    deadline = time.monotonic() + 60
    while not (found := find()):
        assert time.monotonic() < deadline, f"gave up waiting for {what}"
        time.sleep(0.05)
    return found


# Gives each visible run of text as a list of its letters, in the order that they're written.
find_paragraphs = r"""(() => {
  const paragraphs = new Map(), range = document.createRange()
  const nodes = document.createTreeWalker(document.body, NodeFilter.SHOW_TEXT)
  for (let node; node = nodes.nextNode();) {
    let block = node.parentElement
    if (block.closest("textarea, .sr-only")) continue
    while (getComputedStyle(block).display.startsWith("inline")) block = block.parentElement
    if (!paragraphs.has(block)) paragraphs.set(block, [])
    for (const {0: letter, index} of node.data.matchAll(/[^\s\p{C}]/gu)) {
      range.setStart(node, index)
      range.setEnd(node, index + letter.length)
      const box = range.getBoundingClientRect()
      if (box.width) paragraphs.get(block).push([letter, box.x + box.width / 2, box.top, box.bottom])
    }
  }
  return [...paragraphs.values()]
})()"""


class Paragraph:
    def __init__(self, letters):
        self.letters, self.text = letters, "".join(letter[0] for letter in letters)

    def places_of(self, words):
        shown = "".join(c for c in words if c.isprintable() and not c.isspace())
        return [range(*found.span()) for found in re.finditer(re.escape(shown), self.text)]

    def share_a_line(self, i, j):
        (_, _, top, bottom), (_, _, other_top, other_bottom) = self.letters[i], self.letters[j]
        return top < (other_top + other_bottom) / 2 < bottom

    def is_left_of(self, i, j):
        return self.letters[i][1] < self.letters[j][1]


class Page:
    def __init__(self, program):
        (commands, self.commands), (self.replies, replies) = os.pipe(), os.pipe()

        def pass_pipes():
            for number, pipe in enumerate([fcntl.fcntl(p, fcntl.F_DUPFD, 5) for p in (commands, replies)], 3):
                os.dup2(pipe, number)

        flags = ["--headless", "--remote-debugging-pipe", "--user-data-dir=profile", "--window-size=1366,900"]
        flags += ["--no-sandbox"] if os.getuid() == 0 else []  # It won't start as root otherwise.
        self.process = subprocess.Popen(
            [program, *flags], preexec_fn=pass_pipes, close_fds=False, stderr=subprocess.DEVNULL)
        os.close(commands)
        os.close(replies)
        self.unread, self.sent, self.session = b"", 0, {}
        target = self.send("Target.createTarget", url="about:blank")
        self.session = self.send("Target.attachToTarget", flatten=True, **target)

    def send(self, method, **params):
        self.sent += 1
        command = {"id": self.sent, "method": method, "params": params, **self.session}
        os.write(self.commands, json.dumps(command).encode() + b"\0")
        while True:
            while b"\0" not in self.unread:
                self.unread += os.read(self.replies, 1 << 20) or sys.exit("Chromium has stopped")
            message, self.unread = self.unread.split(b"\0", 1)
            if (reply := json.loads(message)).get("id") == self.sent:
                assert "result" in reply and "exceptionDetails" not in reply["result"], reply
                return reply["result"]

    def run(self, code):
        reply = self.send("Runtime.evaluate", expression=code, awaitPromise=True, returnByValue=True)
        return reply["result"].get("value")

    def call(self, export, **arguments):
        status, body = self.run(f"""fetch("/_calls/{export}", {{
          method: "POST",
          headers: {{"content-type": "application/json", "idempotency-key": crypto.randomUUID()}},
          body: {json.dumps(json.dumps(arguments))},
        }}).then(async reply => [reply.status, await reply.text()])""")
        assert status == 200, f"{export} got {status}: {body}"
        return json.loads(body)

    def wait_for(self, text):
        eventually(lambda: text in (self.run("document.body?.innerText") or ""), text)

    def visit(self, path, text):
        self.send("Page.navigate", url=url + path)
        self.wait_for(text)

    # Presses the last button whose label starts this way, until the page shows `text`.
    def press(self, label, text):
        self.run(f"""[...document.querySelectorAll("button")]
          .findLast(it => (it.ariaLabel ?? it.textContent).startsWith({json.dumps(label)})).click()""")
        self.wait_for(text)

    def paragraphs(self):
        return [Paragraph(letters) for letters in self.run(find_paragraphs)]

    # Checks each paragraph that has all of these words, of which there have to be `count`.
    def expect_left_to_right(self, words, count):
        having = [it for it in self.paragraphs() if all(it.places_of(word) for word in words)]
        assert len(having) == count, f"{len(having)} paragraphs have {words}"
        for paragraph in having:
            drawn = sorted(words, key=lambda word: paragraph.letters[paragraph.places_of(word)[0][0]][1])
            assert drawn == words, f"{words} is drawn as {drawn}"


def add_editor(page, name, email):
    page.call("people/invite", name=name, email=email, role="editor")
    link = re.escape(email) + r".*?/reset#([\w.-]+)"
    mail = eventually(lambda: re.search(link, open("server.log").read(), re.S), "an invitation")
    page.call("reset/set_password", code=mail[1], password=account["password"])
    return next(person["id"] for person in page.call("people/list") if person["email"] == email)


def add_hours(page, editor_id, days_on, start, end):
    day, times = page.call("rota/week")["days"][days_on], {"from": start, "to": end}
    page.call("rota/add", plan={"editor_id": editor_id, "day": day, "repeat": "once", "times": times})


def change_slot(page, export, **arguments):
    slot = page.call("board/tonight")["slots"][0]
    page.call(export, id=slot["id"], seen=slot["revision"], **arguments)


mixed_wording = "شاهد BBC الليلة!"


# Case 7 of the ticket that mended this.
def hours_and_wording_read_in_order(page, slot_id):
    add_hours(page, add_editor(page, "مريم", "maryam@example.com"), 2, "14:00", "23:00")
    add_hours(page, add_editor(page, "שרה", "sarah@example.com"), 2, "09:00", "17:00")
    page.visit("/rota", "14:00–23:00")
    page.expect_left_to_right(["مريم", "14:00", "23:00"], 1)
    page.expect_left_to_right(["שרה", "09:00", "17:00"], 1)
    page.press("Remove مريم", "Remove these hours?")
    page.expect_left_to_right(["مريم", "14:00", "23:00"], 2)

    from_the_left = ["!", "الليلة", "BBC", "شاهد"]
    change_slot(page, "wording/replace", expires=None, wording=mixed_wording)
    page.visit(f"/history/{slot_id}", "newest first")
    page.expect_left_to_right(from_the_left, 1)
    for dialog, button in [("Replace", "Record wording"), ("Confirm", "will last"), ("Line up", "Line it up")]:
        page.visit("/", "Line up")
        page.press(dialog, button)
        page.expect_left_to_right(from_the_left, 2)


names = ["chromium", "chromium-browser", "google-chrome", "chrome-headless-shell"]
chromium = os.environ.get("CHROME") or os.environ.get("CHROME_PATH") or next(filter(None, map(shutil.which, names)), None)
assert chromium, "Chromium isn't on the PATH, so set CHROME_PATH"

settings = {"ADMIN_EMAIL": account["email"], "ADMIN_PASSWORD": account["password"], "SMTP": "log"}
server = subprocess.Popen(
    os.environ["PROGRAM"], env=os.environ | settings, stdout=subprocess.PIPE, stderr=open("server.log", "w"))
running = [server]
try:
    assert server.stdout.readline().startswith(b"ready")
    page = Page(chromium)
    running.append(page.process)
    page.visit("/", "Sign in")
    page.call("account/sign_in", **account)
    slot_id = page.call("slots/add", name="Sport")
    hours_and_wording_read_in_order(page, slot_id)
finally:
    for process in running:
        process.terminate()
        process.wait()
