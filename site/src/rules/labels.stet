// What the page asks of a label, which is a title, a name or the reason for a decision.
import unicode

pub const max_title_length = 80
pub const max_name_length = 40
pub const max_reason_length = 200

// What the page calls the exhausted pile, in places where it might have named a candidate.
pub const exhausted_name = "Exhausted"
pub const ran_out_name = "Ran out of choices"

// Two texts have the same look if they differ only in case, in how many spaces they have between
// their words, or in characters that can't be seen.
pub fn look_of(text: Str) -> Text {
  var seen = ""
  for character in text.chars {
    if not unicode.is_default_ignorable(character) { seen.push_char(character) }
  }

  unicode.name_key(unicode.words(seen).join(" "))
}

pub fn shows_nothing(text: Str) -> Bool { text.is_blank() or look_of(text).is_empty() }

// Some scripts' digits, such as the Ethiopic ones, aren't decimal, so any numeral counts.
pub fn has_letter_or_digit(text: Str) -> Bool {
  text.chars.any(character => {
    unicode.is_letter(character)
      or unicode.category(character) is :decimal_number | :letter_number | :other_number
  })
}

pub fn looks_like_exhausted(name: Str) -> Bool {
  look_of(name) == look_of(exhausted_name) or look_of(name) == look_of(ran_out_name)
}

// Whether it shows something, and has no more than that many characters.
pub spec fn is_label(text: Str, max_length: Int) -> Bool {
  claim if result { not text.is_blank() and text.char_count() <= max_length }

  not shows_nothing(text) and text.char_count() <= max_length
}

pub type Fault = blank | too_long

pub fn fault_in(text: Str, max_length: Int) -> Fault? {
  claim (result is none) == is_label(text, max_length)

  if shows_nothing(text) { return :blank }
  if text.char_count() > max_length { return :too_long }
  none
}

test look_of {
  "Ann Lee"               => "ann lee"
  " ANN \u{a0} Lee\n"     => "ann lee"
  "An\u{ad}n Lee\u{200b}" => "ann lee"
  "Nu\u{301}n\u{303}ez"   => "núñez"
  "AnnLee"                => "annlee"
}

test fault_in {
  "Toss", 4            => none
  "Tossed", 4          => :too_long
  "éééé", 4            => none
  "", 4                => :blank
  " \u{a0}", 4         => :blank
  "\u{200b}", 4        => :blank
  "\u{200e} \u{ad}", 4 => :blank
}
