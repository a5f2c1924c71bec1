#!/usr/bin/env python3
"""The largest language, library and class work through the built server, and survive a kill."""
import random
import unicodedata

from server import Server, join

# The largest language and library that the limits allow. Hardly a word is used twice.
rng = random.Random(1)
singles = list("abdeẹfghijklmnoọprsṣtuwy")
letters = singles + [a + b for a in "bdfgklmnpst" for b in singles][: 200 - len(singles)]


def make_word(letter_count):
    return "".join(rng.choices(singles, k=letter_count)) + rng.choice("\u0300\u0301")


def dotted(letter_count):
    """Each of these letters takes three bytes, and six once JSON has escaped it."""
    return "".join(rng.choices("ẹọṣ", k=letter_count))


language = {
    "name": "Largest",
    "letters": letters,
    "tone_marks": [chr(0x300 + i) for i in range(20)],
    "sight_words": [dotted(33) for _ in range(1000)],
    "breaks": [f"{dotted(16)}|{dotted(17)}" for _ in range(1000)],
}
texts = [" ".join(make_word(10) for _ in range(1000)) for _ in range(500)]

with Server() as server:
    editor = server.editor
    adult = join("ann")
    supplied = editor.timed("supply a language", "PUT", "/languages/big", language, 201)
    for text in texts:
        editor.publish("big", text)
    editor.publish("big", "a", status=409)  # This is one too many.
    stories = adult.timed("list stories", "GET", "/languages/big/stories")["stories"]
    assert len(stories) == 500

    language["letters"] = singles + letters[len(singles) :: 2]
    editor.timed("drop half of the pairs", "PUT", "/languages/big", language)
    language["letters"] = letters
    supplied = editor.timed("put them back", "PUT", "/languages/big", language)
    sounds = supplied["letters"] + supplied["tone_marks"]

    beginner = adult.enrol("big", sounds=[])
    lesson = adult.timed("a first lesson", "GET", f"{beginner}/next")
    assert lesson["step"] == "teach_sound"

    last = stories[-1]["id"]
    waiting = adult.timed("choose a story", "PUT", f"{beginner}/choice", {"story": last})
    last_words = list(dict.fromkeys(unicodedata.normalize("NFC", texts[-1]).split()))
    assert waiting["choice_waits_for"] == last_words
    adult.call("PUT", f"{beginner}/choice", {"story": "a" * 262_000}, 422)
    step = adult.timed("pass over a hard choice", "GET", f"{beginner}/next")
    assert step == dict(lesson, choice_waits_for=last_words)

    # She's said to know everything, and misses every word.
    child = adult.enrol("big", sounds=sounds)
    offer = adult.timed("offer a story", "GET", f"{child}/next")
    assert offer["word_count"] == 1000 and offer["unreadable"] == []
    adult.call("PUT", f"{child}/choice", {"story": last})
    chosen = adult.timed("offer a chosen story", "GET", f"{child}/next")
    assert chosen["story"] == last and chosen["chosen"] and not offer["chosen"]
    reading = {"story": offer["story"], "missed": offer["text"].split()}
    adult.timed("mark a reading", "POST", f"{child}/readings", reading)
    check = adult.timed("make a check", "GET", f"{child}/next")
    marked = {"sound": check["sound"], "words": check["words"], "missed": check["words"]}
    assert adult.timed("mark a check", "POST", f"{child}/checks", marked)["verdict"] == "lost"

    for _ in range(498):
        adult.enrol("big", sounds=rng.sample(sounds, 190))
    adult.call("POST", "/children", {"name": "One too many", "language": "big"}, 409)
    gaps = editor.timed("find the gaps", "GET", "/gaps/big?limit=100")
    assert gaps["children"] == 500 and len(gaps["gaps"]) == 100

    # It's all really on the disk.
    record = adult.call("GET", child)
    server.kill()
    server.start()
    assert adult.call("GET", child) == record and record["to_teach_again"] == [check["sound"]]
    assert editor.call("GET", "/gaps/big?limit=1")["gaps"] == gaps["gaps"][:1]
    assert record.pop("chosen_story") == last
    assert 100 < len(record.pop("choice_waits_for")) < 1000  # These have the sound that she lost.
    assert adult.timed("clear a choice", "DELETE", f"{child}/choice") == record

    server.stop()
