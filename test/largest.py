#!/usr/bin/env python3
"""Sends the built server the longest complaint, the largest file and the longest decision that it allows, and reads each back."""
import json
import os
import re
import subprocess
import tempfile
import time
import urllib.error
import urllib.request
import uuid

URL = os.environ["URL"]
EMAIL, PASSWORD = "admin@example.com", "a-long-password"
session = {}


def send(path, body=None, content_type="application/json"):
    headers = {"content-type": content_type, "idempotency-key": str(uuid.uuid4()), **session}
    try:
        with urllib.request.urlopen(urllib.request.Request(URL + path, body, headers), timeout=60) as reply:
            if cookie := reply.headers.get("set-cookie"):
                session["cookie"] = cookie.split(";")[0]
            return reply.read()
    except urllib.error.HTTPError as refusal:
        raise SystemExit(f"{path}: {refusal.code} {refusal.read().decode()}")


def call(name, /, **arguments):
    return json.loads(send("/_calls/" + name, json.dumps(arguments, ensure_ascii=False).encode()) or "null")


def upload(case_id, contents):
    boundary = uuid.uuid4().hex
    start = f'--{boundary}\r\ncontent-disposition: form-data; name="arguments"\r\n\r\n'
    start += json.dumps({"id": case_id, "file": 1})
    start += f'\r\n--{boundary}\r\ncontent-disposition: form-data; name="file"; filename="scan.bin"\r\n\r\n'
    body = start.encode() + contents + f"\r\n--{boundary}--\r\n".encode()
    send("/_calls/exhibits/add", body, f"multipart/form-data; boundary={boundary}")


def wait_for_server():
    for _ in range(300):
        try:
            return urllib.request.urlopen(URL + "/healthz", timeout=5).close()
        except OSError:
            time.sleep(0.1)
    raise SystemExit("The server didn't start.")


def act_as(name):
    call("account/sign_in", email=f"{name}@example.com", password=PASSWORD)


def join(name, log):
    """Creates an account, with the code that the server prints in place of mailing it."""
    details = dict(name=name, email=f"{name}@example.com", password=PASSWORD)
    call("account/join", **details, code=None)
    for _ in range(300):
        with open(log) as printed:
            if found := re.search(f'to "{name}@example.com": "Your code to join"\n.*mail: +(\\S+)', printed.read()):
                return call("account/join", **details, code=found[1])
        time.sleep(0.1)
    raise SystemExit(f"No code was mailed to {name}.")


def appoint_chen(case_id, response):
    due = time.strftime("%Y-%m-%dT%H:%M:%SZ", time.gmtime(time.time() + 48 * 3600))
    act_as("admin")
    call("handling/take_case", id=case_id, seen=None)
    call("handling/serve", id=case_id, seen=None, name="Hal", email="hal@example.com", deadline=due)
    act_as("hal")
    call("complaints/respond", id=case_id, text=response)

    act_as("admin")
    panelist_ids = []
    for name in ["amara", "ben", "chen", "dara", "elif"]:
        details = dict(name=name, based_in="", languages="", background="")
        panelist_ids.append(call("roster/add", listing=dict(details=details, email=f"{name}@example.com")))
    call("offers/make", id=case_id, panelist_ids=panelist_ids, deadline=due)
    for side in ["cora", "hal"]:
        act_as(side)
        call("lists/send", id=case_id, seen=dict(round=1, sent=None), ranking=[2, 1, 0])

    act_as("admin")
    call("appointments/ask", id=case_id, seen=dict(round=1, seat=2))
    act_as("chen")
    call("panel/accept", id=case_id, is_independent=True)
    act_as("admin")
    call("appointments/confirm", id=case_id, seen=dict(round=1, seat=2))


def check(log):
    for name in ["chen", "hal", "cora"]:
        join(name, log)

    # Each of these characters takes four bytes.
    grounds = "\U00020BB7" * 40_000
    complaint = dict(domain="tea.example", trademark="TEA", owner="Tea Ltd", remedy="transfer", grounds=grounds)
    case_id = call("complaints/file", complaint=complaint)
    assert call("cases/get", id=case_id)["complaint"]["text"] == grounds

    contents = bytes(range(250)) * 40_000
    upload(case_id, contents)
    [exhibit] = call("exhibits/list", id=case_id)
    assert send(f"/exhibits/{case_id}/{exhibit['id']}") == contents

    response, reasons = "\U00020BB8" * 40_000, "\U00020BB9" * 40_000
    appoint_chen(case_id, response)
    act_as("chen")
    assert send(f"/exhibits/{case_id}/{exhibit['id']}") == contents
    call("panel/decide", id=case_id, outcome="transferred", reasons=reasons)
    hearing = call("panel/get", id=case_id)
    assert hearing["papers"]["complaint"]["text"] == grounds and hearing["papers"]["response"]["text"] == response
    assert hearing["conclusion"]["reasons"] == reasons
    act_as("hal")
    assert call("cases/get", id=case_id)["ending"]["reasons"] == reasons


with tempfile.TemporaryDirectory() as folder, tempfile.NamedTemporaryFile() as log:
    settings = dict(os.environ, DATA=folder, ADMIN_EMAIL=EMAIL, ADMIN_PASSWORD=PASSWORD, SMTP="log")
    server = subprocess.Popen([os.environ["PROGRAM"]], env=settings, cwd=folder, stderr=log)
    try:
        wait_for_server()
        check(log.name)
    except BaseException:
        with open(log.name) as printed:
            print(printed.read())
        raise
    finally:
        server.terminate()
        server.wait()
