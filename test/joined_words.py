#!/usr/bin/env python3
"""A new break is accepted even if it applies to every part of the longest joined words."""
from server import Server

language = {"name": "Joined", "letters": ["h", "s", "sh"]}
text = "sh" + "-sh'sh" * 2666

with Server() as server:
    editor = server.editor
    editor.call("PUT", "/languages/joined", language, 201)
    for _ in range(500):
        editor.publish("joined", text)

    child = editor.enrol("joined", sounds=["h", "s"])
    assert editor.call("GET", f"{child}/next")["sound"] == "sh"
    editor.timed("add a break", "PUT", "/languages/joined", dict(language, breaks=["s|h"]))
    assert editor.call("GET", f"{child}/next")["unreadable"] == []
