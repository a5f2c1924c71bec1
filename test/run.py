#!/usr/bin/env python3
"""Runs the built server, for what a simulation can't show: real sockets, files and sizes."""
import json
import os
import subprocess
import urllib.error
import urllib.request

CHIEF = {"name": "chief", "password": "a long password"}
YORUBA = {"name": "Yorùbá", "letters": ["a", "b"]}


def start():
    settings = dict(os.environ, ADMIN_NAME=CHIEF["name"], ADMIN_PASSWORD=CHIEF["password"])
    server = subprocess.Popen([os.environ["PROGRAM"]], env=settings, stdout=subprocess.PIPE)
    assert server.stdout.readline(), "the server didn't start"
    return server


def call(token, method, path, body=None, status=200):
    headers = {"content-type": "application/json"}
    if token:
        headers["authorization"] = f"Bearer {token}"
    data = None if body is None else json.dumps(body, ensure_ascii=False).encode()
    request = urllib.request.Request(os.environ["URL"] + path, data, headers, method=method)
    try:
        reply = urllib.request.urlopen(request, timeout=60)
    except urllib.error.HTTPError as refusal:
        reply = refusal
    text = reply.read().decode()
    assert reply.status == status, f"{method} {path}: {reply.status} {text[:300]}"
    return json.loads(text) if text else None


server = start()
try:
    editor = call(None, "POST", "/login", CHIEF)["token"]
    call(editor, "PUT", "/languages/yo", YORUBA, 201)

    # It's really on the disk.
    server.kill()
    server.wait()
    server = start()
    call(editor, "PUT", "/languages/yo", YORUBA, 200)

    server.terminate()
    assert server.wait(20) == 0, "the server didn't stop cleanly"
finally:
    server.kill()
