import ./samples { book, knowing }

test "a sound's examples are short, and have no other new sound" {
  books = [book("mamama ọmọ mama baba"), book("ama mama")]
  expect examples("m", books, knowing("a b")) == ["ama", "mama", "mamama"]
}
