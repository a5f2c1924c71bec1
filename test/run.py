#!/usr/bin/env python3
"""Runs the built server, for what a simulation can't show: real sockets, files and sizes."""
import random
import unicodedata

from server import CHIEF, call, start, timed

# The largest language and library that the limits allow. Hardly a word is used twice.
rng = random.Random(1)
singles = list("abdeẹfghijklmnoọprsṣtuwy")
letters = singles + [a + b for a in "bdfgklmnpst" for b in singles][: 200 - len(singles)]


def make_word(letter_count):
    return "".join(rng.choices(singles, k=letter_count)) + rng.choice("\u0300\u0301")


def dotted(letter_count):
    """Each of these letters takes three bytes, and six once JSON has escaped it."""
    return "".join(rng.choices("ẹọṣ", k=letter_count))


language = {
    "name": "Largest",
    "letters": letters,
    "tone_marks": [chr(0x300 + i) for i in range(20)],
    "sight_words": [dotted(33) for _ in range(1000)],
    "breaks": [f"{dotted(16)}|{dotted(17)}" for _ in range(1000)],
}
texts = [" ".join(make_word(10) for _ in range(1000)) for _ in range(500)]

server = start()
try:
    editor = call(None, "POST", "/login", CHIEF)["token"]
    adult = call(None, "POST", "/join", {"name": "ann", "password": "a long password"})["token"]
    supplied = timed("supply a language", editor, "PUT", "/languages/big", language, 201)
    for text in texts:
        call(editor, "POST", "/languages/big/stories", {"title": "A story", "text": text}, 201)
    call(editor, "POST", "/languages/big/stories", {"title": "One too many", "text": "a"}, 409)
    stories = timed("list stories", adult, "GET", "/languages/big/stories")["stories"]
    assert len(stories) == 500

    language["letters"] = singles + letters[len(singles) :: 2]
    timed("drop half of the pairs", editor, "PUT", "/languages/big", language)
    language["letters"] = letters
    supplied = timed("put them back", editor, "PUT", "/languages/big", language)
    sounds = supplied["letters"] + supplied["tone_marks"]

    def enrol(known):
        child = call(adult, "POST", "/children", {"name": "Bisi", "language": "big"}, 201)
        call(adult, "POST", f"/children/{child['id']}/lessons", {"sounds": known})
        return f"/children/{child['id']}"

    beginner = enrol([])
    lesson = timed("a first lesson", adult, "GET", f"{beginner}/next")
    assert lesson["step"] == "teach_sound"

    last = stories[-1]["id"]
    waiting = timed("choose a story", adult, "PUT", f"{beginner}/choice", {"story": last})
    last_words = list(dict.fromkeys(unicodedata.normalize("NFC", texts[-1]).split()))
    assert waiting["choice_waits_for"] == last_words
    call(adult, "PUT", f"{beginner}/choice", {"story": "a" * 262_000}, 422)
    step = timed("pass over a hard choice", adult, "GET", f"{beginner}/next")
    assert step == dict(lesson, choice_waits_for=last_words)

    # She's said to know everything, and misses every word.
    child = enrol(sounds)
    offer = timed("offer a story", adult, "GET", f"{child}/next")
    assert offer["word_count"] == 1000 and offer["unreadable"] == []
    call(adult, "PUT", f"{child}/choice", {"story": last})
    chosen = timed("offer a chosen story", adult, "GET", f"{child}/next")
    assert chosen["story"] == last and chosen["chosen"] and not offer["chosen"]
    reading = {"story": offer["story"], "missed": offer["text"].split()}
    timed("mark a reading", adult, "POST", f"{child}/readings", reading)
    check = timed("make a check", adult, "GET", f"{child}/next")
    marked = {"sound": check["sound"], "words": check["words"], "missed": check["words"]}
    assert timed("mark a check", adult, "POST", f"{child}/checks", marked)["verdict"] == "lost"

    for _ in range(498):
        enrol(rng.sample(sounds, 190))
    call(adult, "POST", "/children", {"name": "One too many", "language": "big"}, 409)
    gaps = timed("find the gaps", editor, "GET", "/gaps/big?limit=100")
    assert gaps["children"] == 500 and len(gaps["gaps"]) == 100

    # It's all really on the disk.
    record = call(adult, "GET", child)
    server.kill()
    server.wait()
    server = start()
    assert call(adult, "GET", child) == record and record["to_teach_again"] == [check["sound"]]
    assert call(editor, "GET", "/gaps/big?limit=1")["gaps"] == gaps["gaps"][:1]
    assert record.pop("chosen_story") == last
    assert 100 < len(record.pop("choice_waits_for")) < 1000  # These have the sound that she lost.
    assert timed("clear a choice", adult, "DELETE", f"{child}/choice") == record

    server.terminate()
    assert server.wait(20) == 0, "the server didn't stop cleanly"
finally:
    server.kill()
