// Takes the words out of what was typed or pasted, in the form that they're compared in.
import unicode

// Text that's copied from a web page or a PDF may have soft hyphens and spaces of no width.
pub fn visible(text: Str) -> Text {
  unicode.split_where(text, unicode.is_default_ignorable).join("")
}

pub fn words(cell: Str) -> List<Text> {
  unicode
    .split_where(visible(cell), letter => letter is ',' | ';' | '/' | '|')
    .flat_map(part => unicode.words(part).map(word => "{word}"))
}

// Folds a word of a name, and leaves out an editor's marks, as in "[Jónsson?]". It keeps the period
// of "Jónss." or "Jónsd.", and a word that's nothing but marks.
pub fn key(word: Str) -> Text {
  folded = unicode.name_key(word)
  var kept = ""
  for letter in folded.chars {
    is_shortening = letter == '.' and (kept.ends_with("s") or kept.ends_with("d"))
    if is_shortening or not unicode.is_punctuation_or_symbol(letter) { kept.push_char(letter) }
  }

  if kept.is_empty() { folded } else { kept }
}

// Leaves out the punctuation that a key has kept.
pub fn bare(folded: Str) -> Text {
  unicode.split_where(folded, unicode.is_punctuation_or_symbol).join("")
}

// Returns a whole name's words, folded and with no punctuation at all.
pub fn bare_words(name: Str) -> List<Text> {
  words(name).map(word => bare(key(word))).filter(word => not word.is_empty())
}
