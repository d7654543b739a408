// A volunteer's code: how a typed one is tidied, and which ones count as the same volunteer. The
// rules for changing a saved one are in rules/codes.stet.
import calls
import unicode
import ./proofs/trimming
import ./state { State }

pub type VolunteerCode = Text
  where not it.is_blank() and it.char_count() <= 24, "Enter a code of up to 24 characters."

// Neither its invisible characters nor the spaces around it count toward a code's length.
pub fn code_from(typed: Str) -> VolunteerCode {
  claim if succeeds { has_nothing_invisible(result) }

  visible = visible_part(typed)
  proof trimming.trim_adds_no_character(visible)
  VolunteerCode.of(unicode.trim(visible))
    else fail calls.invalid("Enter a code of up to 24 characters.", field: "volunteer")
}

// A pasted code may have characters that don't show. A tab or a line break counts as a space.
pub fn visible_part(code: Str) -> Text {
  claim utf8_chars(result) == visible_chars(code)

  var visible = Text()
  for c in code.chars {
    invariant utf8_chars(visible) + visible_chars(_rest) == visible_chars(code)

    is_control = c is '\u{0}'..='\u{1f}' | '\u{7f}'..='\u{9f}'
    if c.is_space() or not (is_control or unicode.is_default_ignorable(c)) { visible.push_char(c) }
  }

  visible
}

pub spec fn has_nothing_invisible(code: Str) -> Bool {
  every n in utf8_chars(code) { not is_invisible(n) }
}

spec fn visible_chars(code: Str) -> [Int] { utf8_chars(code).filter(n => not is_invisible(n)) }

// Those are the control characters that aren't spaces, and Unicode's ignorable ones.
spec fn is_invisible(n: Int) -> Bool {
  n <= 8
    or 14 <= n <= 31
    or 127 <= n <= 132
    or 134 <= n <= 159
    or unicode.is_default_ignorable_spec(n)
}

// A Japanese keyboard may give Ｐ０１７ for P017, and those have to be the same volunteer.
pub fn volunteer_key(code: Str) -> Text { unicode.name_key(unicode.nfkc(code)) }

// Codes that read the same have the same key. A Japanese keyboard may give − or ー for a hyphen.
pub fn look_alike_key(code: Str) -> Text {
  var shown = Text()
  for c in volunteer_key(visible_part(code)).chars {
    is_dash = unicode.category(c) is :dash_punctuation or c is '−' | 'ー'
    shown.push_char(if is_dash { '-' } else { c })
  }

  unicode.words(shown).join(" ")
}

// `apart_from` is a session whose own code doesn't count.
pub fn check_code_is_free(db: State, study_id: Str, code: Str, apart_from: Int? = none) {
  alike = db.sessions.all_with_key(it => it.look_alike, (study_id, look_alike_key(code))).keys()
  if alike.first_where(key => key.1 != apart_from) is some(key) {
    fail calls.invalid("That volunteer already took part, in session {key.1}.", field: "volunteer")
  }
}
