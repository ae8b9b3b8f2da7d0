#!/usr/bin/env python3
"""Sends the built server the longest complaint and the largest file that it allows, and reads both back."""
import json
import os
import subprocess
import tempfile
import time
import urllib.error
import urllib.request
import uuid

URL = os.environ["URL"]
EMAIL, PASSWORD = "admin@example.com", "a-long-password"
session = {}


def send(path, body=None, content_type="application/json"):
    headers = {"content-type": content_type, "idempotency-key": str(uuid.uuid4()), **session}
    try:
        with urllib.request.urlopen(urllib.request.Request(URL + path, body, headers), timeout=60) as reply:
            if cookie := reply.headers.get("set-cookie"):
                session["cookie"] = cookie.split(";")[0]
            return reply.read()
    except urllib.error.HTTPError as refusal:
        raise SystemExit(f"{path}: {refusal.code} {refusal.read().decode()}")


def call(name, **arguments):
    return json.loads(send("/_calls/" + name, json.dumps(arguments, ensure_ascii=False).encode()) or "null")


def upload(case_id, contents):
    boundary = uuid.uuid4().hex
    start = f'--{boundary}\r\ncontent-disposition: form-data; name="arguments"\r\n\r\n'
    start += json.dumps({"id": case_id, "file": 1})
    start += f'\r\n--{boundary}\r\ncontent-disposition: form-data; name="file"; filename="scan.bin"\r\n\r\n'
    body = start.encode() + contents + f"\r\n--{boundary}--\r\n".encode()
    send("/_calls/exhibits/add", body, f"multipart/form-data; boundary={boundary}")


def wait_for_server():
    for _ in range(300):
        try:
            return urllib.request.urlopen(URL + "/healthz", timeout=5).close()
        except OSError:
            time.sleep(0.1)
    raise SystemExit("The server didn't start.")


def check():
    call("account/sign_in", email=EMAIL, password=PASSWORD)

    # Each of these characters takes four bytes.
    grounds = "\U00020BB7" * 40_000
    complaint = dict(domain="tea.example", trademark="TEA", owner="Tea Ltd", remedy="transfer", grounds=grounds)
    case_id = call("complaints/file", complaint=complaint)
    assert call("cases/get", id=case_id)["complaint"]["text"] == grounds

    contents = bytes(range(250)) * 40_000
    upload(case_id, contents)
    [exhibit] = call("exhibits/list", id=case_id)
    assert send(f"/exhibits/{case_id}/{exhibit['id']}") == contents


with tempfile.TemporaryDirectory() as folder:
    settings = dict(os.environ, DATA=folder, ADMIN_EMAIL=EMAIL, ADMIN_PASSWORD=PASSWORD)
    server = subprocess.Popen([os.environ["PROGRAM"]], env=settings, cwd=folder)
    try:
        wait_for_server()
        check()
    finally:
        server.terminate()
        server.wait()
