#!/usr/bin/env python3
# One editor fills a year of the rota with five-minute shifts, which is over 100,000 of them. That
# mustn't hold up colleagues' saves or their boards. Each call takes a small part of `limit`.
import datetime, http.client, json, os, subprocess, time, uuid

limit = 3  # seconds
port = int(os.environ["PORT"])
account = {"email": "admin@example.com", "password": "a-long-password"}


def call(name, cookie="", **arguments):
    connection, began = http.client.HTTPConnection("127.0.0.1", port, timeout=60), time.monotonic()
    connection.request("POST", f"/_calls/{name}", json.dumps(arguments), {
        "content-type": "application/json",
        "cookie": cookie,
        "idempotency-key": str(uuid.uuid4()),
        "origin": f"http://127.0.0.1:{port}",
    })
    reply = connection.getresponse()
    body, took = reply.read(), time.monotonic() - began
    assert reply.status == 200, f"{name} got {reply.status}: {body}"
    assert took < limit, f"{name} took {took:.1f} s"
    return reply, json.loads(body)


def add_daily(cookie, first, last, start, end):
    plan = {"day": first, "until": last, "repeat": "daily", "times": {"from": start, "to": end}}
    call("rota/add", cookie, plan=plan)


def clock(minute):
    return f"{minute // 60 % 24:02}:{minute % 60:02}"


settings = {"ADMIN_EMAIL": account["email"], "ADMIN_PASSWORD": account["password"]}
server = subprocess.Popen(os.environ["PROGRAM"], env=os.environ | settings, stdout=subprocess.PIPE)
try:
    assert server.stdout.readline().startswith(b"ready")
    signed_in, _ = call("account/sign_in", **account)
    cookie = "; ".join(line.split(";")[0] for line in signed_in.headers.get_all("set-cookie"))

    # These days are clear of today and of the year's end, whatever this machine's zone is.
    first, last = (str(datetime.date.today() + datetime.timedelta(days)) for days in (2, 364))
    for start in range(0, 24 * 60, 5):
        add_daily(cookie, first, last, clock(start), clock(start + 5))

    # Staff the desk until those begin, so that the board has to follow them from one to the next.
    _, week = call("rota/week", cookie)
    days = [day for day in week["days"] if day < first]
    add_daily(cookie, days[0], days[-1], "00:00:01", "00:00")

    _, board = call("board/tonight", cookie)
    assert board["night"]["starts"] > board["now"]
finally:
    server.terminate()
    server.wait()
