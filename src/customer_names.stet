// Which spellings are one customer, and how that customer is printed.
import unicode
import ./sheets

const dot_above: Char = '\u{307}'

// Case is ignored, or a remote range under "ACME" wouldn't apply to the offices under "Acme".
// The key is also how the customer is printed.
pub fn customer_key(name: Str) -> Text {
  with_final_sigmas(with_plain_i(unicode.name_key(sheets.tidy(name))))
}

// Turkish pairs i with İ and ı with I, and other languages pair i with I. So all four are one
// letter. Folding has already made İ an i with a dot above.
fn with_plain_i(take folded: Text) -> Text {
  if not folded.contains("ı") and not folded.contains("{dot_above}") { return folded }

  var plain = "", is_on_i = false
  for char in unicode.nfd(folded.replace("ı", "i")).chars {
    if is_on_i and char == dot_above { continue }
    is_on_i = char == 'i' or (is_on_i and goes_before_dot(char))
    plain.push_char(char)
  }

  unicode.nfc(plain)
}

// Whether it's an accent that Unicode puts between a letter and its dot, such as one underneath.
fn goes_before_dot(char: Char) -> Bool { unicode.nfd("{dot_above}{char}") == "{char}{dot_above}" }

// Folding makes every sigma σ, and only lowering a capital one tells whether it ends a word. The
// rest is folded again, since lowering would respell Cherokee, which folds to capitals.
fn with_final_sigmas(take folded: Text) -> Text {
  if not folded.contains("σ") { return folded }

  lowered = unicode.lower(folded.replace("σ", "Σ"))
  lowered.split_text("ς").map(rest => unicode.fold_simple(rest)).join("ς")
}
