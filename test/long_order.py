#!/usr/bin/env python3
"""The longest teaching order works with the largest library, even if it moves every story."""
import random
import string

from server import Server

rng = random.Random(1)
singles = list(string.ascii_lowercase)
pairs = [a + b for a in "bdfgklm" for b in singles][: 200 - len(singles)]
marks = [chr(0x300 + i) for i in range(20)]
sight_words = ["".join(rng.choices("ɓɗƙ", k=50)) for _ in range(1000)]

# Each story is full of "a", which is taught last.
others = singles[1:] + pairs + marks
stages = [{"sounds": others[i::99], "sight_words": sight_words[i::99]} for i in range(99)]
stages.append({"sounds": ["a"]})
language = {
    "name": "Long",
    "letters": singles + pairs,
    "tone_marks": marks,
    "sight_words": sight_words,
    "stages": stages,
}


def longest_text():
    return " ".join("a" + "".join(rng.sample(singles[1:], 14)) for _ in range(1000))


with Server() as server:
    editor = server.editor
    editor.timed("supply an order", "PUT", "/languages/long", language, 201)
    for _ in range(500):
        assert editor.publish("long", longest_text())["stage"] == 100

    draft = {"text": longest_text(), "for_stage": 1}
    tried = editor.timed("try a draft", "POST", "/languages/long/drafts", draft)
    assert tried["stage"] == 100 and tried["allowed"] == 100 and len(tried["unreadable"]) == 1000

    for number in range(500):
        child, stage = editor.enrol("long"), 100 - number % 100
        assert editor.call("POST", f"{child}/lessons", {"through_stage": stage})["stage"] == stage

    rows = editor.timed("find the gaps", "GET", "/gaps/long?limit=100")["stages"]
    assert [row["out_of_stories"] for row in rows] == [0] + [5] * 99 + [0]
    assert rows[100] == {"stage": 100, "stories": 500, "children": 5, "out_of_stories": 0}

    assert editor.timed("a lesson in order", "GET", f"{child}/next")["sound"] == "c"
    editor.timed("place a child", "POST", f"{child}/lessons", {"through_stage": 100})
    assert editor.timed("offer a story", "GET", f"{child}/next")["step"] == "story"

    stages.pop()
    editor.timed("drop the last stage", "PUT", "/languages/long", language)
    listed = editor.timed("list stories", "GET", "/languages/long/stories")["stories"]
    assert len(listed) == 500 and not any("stage" in story for story in listed)
