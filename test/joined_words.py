#!/usr/bin/env python3
"""A new break is accepted even if it applies to every part of the longest joined words."""
from server import CHIEF, call, start, timed

language = {"name": "Joined", "letters": ["h", "s", "sh"]}
story = {"title": "A story", "text": "sh" + "-sh'sh" * 2666}

server = start()
try:
    editor = call(None, "POST", "/login", CHIEF)["token"]
    call(editor, "PUT", "/languages/joined", language, 201)
    for _ in range(500):
        call(editor, "POST", "/languages/joined/stories", story, 201)

    child = call(editor, "POST", "/children", {"name": "Bisi", "language": "joined"}, 201)["id"]
    call(editor, "POST", f"/children/{child}/lessons", {"sounds": ["h", "s"]})
    assert call(editor, "GET", f"/children/{child}/next")["sound"] == "sh"
    timed("add a break", editor, "PUT", "/languages/joined", dict(language, breaks=["s|h"]))
    assert call(editor, "GET", f"/children/{child}/next")["unreadable"] == []
finally:
    server.kill()
