// Tells when a ditto mark stands where a name or a household should be. Taken as it's written, it
// would make one name, or one household, of all the rows that have it.
//
// A name has to have a letter, so it's refused unless it surely has one. A household's label may be
// anything, even "7" or "-", so it's refused only if it's surely a ditto mark. So Unicode's
// modifier letters, several of which look just like a quote mark, are letters only in a label.
import unicode

pub fn may_stand_for_name(words: [Text]) -> Bool {
  not words.any(word => word.chars.any(is_sure_letter))
}

pub fn stands_for_household(label: Str) -> Bool {
  not label.chars.any(each => unicode.is_letter(each) or unicode.is_digit(each))
    and label.chars.any(each => each == ditto_sign or is_quote_mark(each))
}

fn is_sure_letter(each: Char) -> Bool {
  unicode.is_letter(each) and unicode.category(each) is not :modifier_letter
}

// Unicode has a character just for the ditto mark, and doesn't count it among the quote marks.
const ditto_sign: Char = '\u{3003}'

// The first and the last code point of each range.
const quote_marks: List<Int> =
  unicode.property_ranges("Quotation_Mark") else panic("Unicode has this property")

fn is_quote_mark(mark: Char) -> Bool {
  quote_marks.chunks(2).any(range => range[0] <= Int(mark) <= range[1])
}

test "what may or may not be a ditto mark is refused as a name, but not as a household" {
  unsure = each("\u{2ba}", "\u{2ba}»", "7", "-", "-//-")
  expect may_stand_for_name([unsure]) and not stands_for_household(unsure)
}
