// Finds the words in a text, and gives each word one spelling however it was typed.
import unicode

// The form in which words and letters are stored and compared. Keyboards differ in whether "ẹ́" is
// one, two or three characters, and in which apostrophe they type. No mark is removed.
pub fn spelling(typed: Str) -> Text {
  var plain = ""
  for c in typed.chars {
    plain.push_char(match c {
      '‘' | '’' | '‛' | 'ʼ' => '\''
      '\u{2010}' | '\u{2011}' => '-'
      else => c
    })
  }

  unicode.nfc(unicode.lower(plain))
}

// Whether `c` sits on the character before it, as an underdot or a tone mark does.
pub fn is_mark(c: Char) -> Bool {
  unicode.category(c) is :nonspacing_mark | :spacing_mark | :enclosing_mark
}

// Digits, symbols and invisible characters aren't gaps. They stay in their word, where an alphabet
// can refuse them, since "ba´" may be someone's way of typing "bá".
fn is_gap(c: Char) -> Bool {
  match unicode.category(c) {
    :dash_punctuation => c != '-'
    :open_punctuation | :close_punctuation | :initial_punctuation | :final_punctuation => true
    :other_punctuation => is_silent(c)
    else => c.is_space()
  }
}

// Unicode puts full stops in one category with signs that have to be read out, such as "&" and "%".
fn is_silent(c: Char) -> Bool {
  match c {
    '.' | ',' | ';' | ':' | '!' | '?' | '…' | '"' | '¡' | '¿' => true
    '\u{60c}' | '\u{61b}' | '\u{61f}' | '\u{6d4}' => true  // Ajami's comma and stops
    else => false
  }
}

// Whether `c` joins words into one, as in "ojú-ọ̀nà" and "l'ọ̀nà". The words that it joins are the
// *parts* of that *joined word*.
pub fn is_joiner(c: Char, apostrophe_is_letter: Bool) -> Bool {
  c == '-' or (c == '\'' and not apostrophe_is_letter)
}

// Returns the spelling of each word in `text`, in order. A hyphen or an apostrophe inside a word
// belongs to it. An apostrophe at either end is a quotation mark, unless the language has it as a
// letter.
pub fn find(text: Str, apostrophe_is_letter: Bool) -> List<Text> {
  spelled = spelling(text).replace("--", " ")
  var found = List<Text>()
  for printed in unicode.split_where(spelled, is_gap) {
    word = unicode.trim_where(printed, c => is_joiner(c, apostrophe_is_letter))
    if word.chars.any(c => c is not '-' | '\'') { found.push(word) }
  }

  found
}
