// Letters whose cases don't pair off, and what may stand beside them.
table Piece   | written: Str {
  small_i     | "i"
  capital_i   | "I"
  dotless_i   | "ı"
  dotted_i    | "İ"
  ligature    | "ﬁ"
  sharp_s     | "ß"
  sigma       | "σ"
  final_sigma | "ς"
  alpha       | "Α"
  dot_above   | "\u{307}"
  dot_below   | "\u{323}"
  acute       | "\u{301}"
  invisible   | "\u{200b}"
  space       | " "
  period      | "."
  hyphen      | "-"
}

fn expect_one_customer(name: Str) {
  key = customer_key(name)
  for typed in [unicode.nfc(name), unicode.nfd(name), key] {
    turkish_lower = unicode.lower(typed.replace("I", "ı").replace("İ", "i"))
    turkish_upper = unicode.upper(typed.replace("i", "İ"))
    for spelling in [
      typed,
      unicode.lower(typed),
      unicode.upper(typed),
      turkish_lower,
      turkish_upper,
    ] {
      expect customer_key(spelling) == key
    }
  }
}

// Lower case keeps the dot of İ, which a customer's name doesn't.
fn without_dots(name: Str) -> Text { unicode.nfd(name).replace("\u{307}", "") }

test "a customer's name ignores case beyond ASCII, but not accents" {
  expect customer_key("MÜLLER") == customer_key("Müller")
  expect customer_key("Muller") != customer_key("Müller")
}

test "every kind of i is printed as i, and keeps its other accents" {
  letter = each("I", "i", "İ", "ı", "i\u{307}", "İ\u{307}")
  expect customer_key(letter) == "i"
  expect customer_key("{letter}\u{301}") == "í"
  expect customer_key("{letter}\u{323}") == "ị"
  expect customer_key("{letter}Ż") == "iż"
}

test "only a sigma that ends a word is final, and the rest of the name is left alone" {
  expect customer_key("Σ. ΣΑΣ-ΣΑΣ ςαςα") == "σ. σας-σας σασα"
  expect customer_key("ᏣᎳᎩ ΣΑΣ") == customer_key("ᏣᎳᎩ") + " σας"
}

test "a name is one customer in lower case, in capitals and as printed" (pieces: List<Piece>) {
  expect_one_customer(pieces.map(piece => piece.written).join(""))
}

test "a name is one customer in every case, whichever letter or accent follows its i" {
  for code in 0..=0x10ffff {
    char = Char.of(u32(code)) else continue
    if unicode.is_upper(char)
        or unicode.is_lower(char)
        or unicode.category(char) is :titlecase_letter | :nonspacing_mark | :spacing_mark {
      expect_one_customer("i{char}")
    }
  }
}

test "a name is printed as its capitals are in Unicode's lower case" (pieces: List<Piece>) {
  name = sheets.tidy(pieces.map(piece => piece.written).join(""))
  expect without_dots(customer_key(name)) == without_dots(unicode.lower(unicode.upper(name)))
}

test "a customer's name has one key, however often it's tidied" (name: Text) {
  // A table's cells are tidied before they're keyed, and the name that `locate` is given isn't.
  expect customer_key(sheets.tidy(name)) == customer_key(name)
  expect customer_key(customer_key(name)) == customer_key(name)
}
