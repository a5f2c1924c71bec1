import ./samples { knowing, yoruba_language }

fn Knowledge.reads(self, text: Str) -> Bool { @can_read(Word(yoruba_language(), text)) }

test "the parts of a letter don't make it readable" {
  knows = knowing("a b g o k")
  expect knows.reads("aga") and knows.reads("oko")
  expect not knows.reads(each("gba", "ọkọ", "bàba"))
}

test "a sight word is readable once it's taught, or once she has its sounds" {
  expect knowing("", "àti victor").reads(each("àti", "victor"))
  expect not knowing("", "àti").reads(each("ati", "ni"))
  expect knowing("n i").reads("ni")
  expect not knowing("v i c t o r").reads("victor")
}

test "the share counts running words, and is never rounded up" {
  knows = knowing("a b")
  one_in_ten = Story(yoruba_language(), "", "baba ".repeat(9) + "ọmọ")
  expect knows.is_ready_for(one_in_ten, 10) and not knows.is_ready_for(one_in_ten, 9)

  two_in_nineteen = Story(yoruba_language(), "", "baba ".repeat(17) + "ọmọ ọmọ")
  expect not knows.is_ready_for(two_in_nineteen, 10) and knows.is_ready_for(two_in_nineteen, 11)
  expect knowing("").is_ready_for(one_in_ten, 100)
}
