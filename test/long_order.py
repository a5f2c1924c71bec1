#!/usr/bin/env python3
"""The longest teaching order works with the largest library, even if it moves every story."""
import random
import string

from server import CHIEF, call, start, timed

rng = random.Random(1)
singles = list(string.ascii_lowercase)
pairs = [a + b for a in "bdfgklm" for b in singles][: 200 - len(singles)]
marks = [chr(0x300 + i) for i in range(20)]
sight_words = ["".join(rng.choices("ɓɗƙ", k=50)) for _ in range(1000)]

# Each story is full of "a", which is taught last.
others = singles[1:] + pairs + marks
stages = [{"sounds": others[i::99], "sight_words": sight_words[i::99]} for i in range(99)]
stages.append({"sounds": ["a"]})
language = {
    "name": "Long",
    "letters": singles + pairs,
    "tone_marks": marks,
    "sight_words": sight_words,
    "stages": stages,
}


def longest_text():
    return " ".join("a" + "".join(rng.sample(singles[1:], 14)) for _ in range(1000))


server = start()
try:
    editor = call(None, "POST", "/login", CHIEF)["token"]
    timed("supply an order", editor, "PUT", "/languages/long", language, 201)
    for _ in range(500):
        story = {"title": "A story", "text": longest_text()}
        assert call(editor, "POST", "/languages/long/stories", story, 201)["stage"] == 100

    draft = {"text": longest_text(), "for_stage": 1}
    tried = timed("try a draft", editor, "POST", "/languages/long/drafts", draft)
    assert tried["stage"] == 100 and tried["allowed"] == 100 and len(tried["unreadable"]) == 1000

    for number in range(500):
        child = call(editor, "POST", "/children", {"name": "Bisi", "language": "long"}, 201)
        child, stage = f"/children/{child['id']}", 100 - number % 100
        assert call(editor, "POST", f"{child}/lessons", {"through_stage": stage})["stage"] == stage

    rows = timed("find the gaps", editor, "GET", "/gaps/long?limit=100")["stages"]
    assert [row["out_of_stories"] for row in rows] == [0] + [5] * 99 + [0]
    assert rows[100] == {"stage": 100, "stories": 500, "children": 5, "out_of_stories": 0}

    assert timed("a lesson in order", editor, "GET", f"{child}/next")["sound"] == "c"
    timed("place a child", editor, "POST", f"{child}/lessons", {"through_stage": 100})
    assert timed("offer a story", editor, "GET", f"{child}/next")["step"] == "story"

    stages.pop()
    timed("drop the last stage", editor, "PUT", "/languages/long", language)
    listed = timed("list stories", editor, "GET", "/languages/long/stories")["stories"]
    assert len(listed) == 500 and not any("stage" in story for story in listed)
finally:
    server.kill()
