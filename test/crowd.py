#!/usr/bin/env python3
"""A few adults can't use up the gap report's memory, whatever they say that their children know."""
import itertools
import string

from server import CHIEF, call, start, timed

letters = list(string.ascii_lowercase)
sight_words = ["".join(word) for word in itertools.islice(itertools.permutations(letters, 6), 1000)]
classes = itertools.combinations(letters, 13)

server = start()
try:
    editor = call(None, "POST", "/login", CHIEF)["token"]
    language = {"name": "Wordy", "letters": letters, "sight_words": sight_words}
    call(editor, "PUT", "/languages/wo", language, 201)
    for name in ["ann", "bob", "cleo", "dayo", "efe", "femi"]:
        adult = call(None, "POST", "/join", {"name": name, "password": "a long password"})["token"]
        for sounds in itertools.islice(classes, 500):
            child = call(adult, "POST", "/children", {"name": "Bisi", "language": "wo"}, 201)
            lesson = {"sounds": sounds, "sight_words": sight_words}
            call(adult, "POST", f"/children/{child['id']}/lessons", lesson)

    gaps = timed("find 3,000 gaps", editor, "GET", "/gaps/wo?limit=100")
    assert gaps["gap_count"] == 3000 and len(gaps["gaps"]) == 100
    assert all(gap["sight_words"] == sight_words for gap in gaps["gaps"])
finally:
    server.kill()
