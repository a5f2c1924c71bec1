#!/usr/bin/env python3
"""A child can still be checked when her record and her stumbles are as large as they can be."""
import random
import string

from server import Server

rng = random.Random(1)
singles = list(string.ascii_lowercase)
letters = singles + [a + b for a in "bdfgklm" for b in singles][: 200 - len(singles)]
marks = [chr(0x300 + i) for i in range(20)]


def longest_word():
    """It fills a story, and has every sound of the language."""
    word = "".join(letter + "-" for letter in letters) + "".join("z" + mark for mark in marks)
    return word + "".join(rng.choices(singles, k=16_000 - len(word.encode())))


with Server() as server:
    editor = server.editor
    language = {"name": "Long", "letters": letters, "tone_marks": marks}
    editor.call("PUT", "/languages/long", language, 201)
    child = editor.enrol("long", sounds=letters + marks)

    # She reads three stories, which go on the record of each sound, and then misses 200.
    for number in range(203):
        text = longest_word()
        story = editor.publish("long", text)
        reading = {"story": story["id"], "missed": [text] if number >= 3 else []}
        marked = editor.call("POST", f"{child}/readings", reading)
    assert len(marked["suspected"]) == 220

    check = editor.timed("make a check", "GET", f"{child}/next")
    assert check["sound"] == "a" and len(check["words"]) == 5
    marked = {"sound": "a", "words": check["words"], "missed": check["words"]}
    assert editor.timed("mark a check", "POST", f"{child}/checks", marked)["verdict"] == "lost"

    # No word is left that she could be asked, so each of the other suspects is tried in vain.
    step = editor.timed("find no check", "GET", f"{child}/next")
    assert step["step"] == "teach_sound" and len(step["to_revise"]) == 219
