#!/usr/bin/env python3
"""A few adults can't use up the gap report's memory, whatever they say that their children know."""
import itertools
import string

from server import Server, join

letters = list(string.ascii_lowercase)
sight_words = ["".join(word) for word in itertools.islice(itertools.permutations(letters, 6), 1000)]
classes = itertools.combinations(letters, 13)

with Server() as server:
    editor = server.editor
    language = {"name": "Wordy", "letters": letters, "sight_words": sight_words}
    editor.call("PUT", "/languages/wo", language, 201)
    for name in ["ann", "bob", "cleo", "dayo", "efe", "femi"]:
        adult = join(name)
        for sounds in itertools.islice(classes, 500):
            adult.enrol("wo", sounds=sounds, sight_words=sight_words)

    gaps = editor.timed("find 3,000 gaps", "GET", "/gaps/wo?limit=100")
    assert gaps["gap_count"] == 3000 and len(gaps["gaps"]) == 100
    assert all(gap["sight_words"] == sight_words for gap in gaps["gaps"])
