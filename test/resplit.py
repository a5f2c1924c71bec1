#!/usr/bin/env python3
"""A new alphabet is accepted even if it changes every story of the costliest library."""
import random
import string

from server import CHIEF, call, start, timed

rng = random.Random(1)
letters = list(string.ascii_lowercase)

server = start()
try:
    editor = call(None, "POST", "/login", CHIEF)["token"]
    call(editor, "PUT", "/languages/wide", {"name": "Wide", "letters": letters}, 201)

    # No letter is repeated in a word, so nearly every byte of a story is a sound to save.
    for _ in range(500):
        text = " ".join("".join(rng.sample(letters[:-1], 15)) for _ in range(999)) + " yz"
        call(editor, "POST", "/languages/wide/stories", {"title": "A story", "text": text}, 201)

    child = call(editor, "POST", "/children", {"name": "Bisi", "language": "wide"}, 201)["id"]
    call(editor, "POST", f"/children/{child}/lessons", {"sounds": letters})
    changed = {"name": "Wide", "letters": letters + ["yz"], "max_unreadable_percent": 0}
    timed("add a pair", editor, "PUT", "/languages/wide", changed)
    assert call(editor, "GET", f"/children/{child}/next")["sound"] == "yz"
finally:
    server.kill()
