// Decides which spellings are the same name. If one school could pass for two, a judge could be
// sent to a student of their own, so a difference that a reader wouldn't notice doesn't count.
import unicode

// Ignores case, invisible characters, the kind and amount of space between words, full-width
// letters and the style of quotes and dashes. Accents count.
pub fn key(name: Str) -> Text {
  var visible = ""
  for char in name.chars {
    if not unicode.is_default_ignorable(char) { visible.push_char(plain(char)) }
  }

  // Turkish pairs i with İ and ı with I, so case can only be ignored if all four are one letter.
  folded = unicode.name_key(unicode.nfkc(visible)).replace("i\u{307}", "i").replace("ı", "i")
  unicode.words(folded).join(" ")
}

pub fn is_blank(name: Str) -> Bool { key(name).is_empty() }

// Pasting leaves these marks in a name. They aren't safe to print, since they reorder the text
// around.
pub fn without_direction_marks(text: Str) -> Text {
  var kept = ""
  for char in text.chars {
    if not (char.is_unsafe_to_print() and unicode.is_default_ignorable(char)) {
      kept.push_char(char)
    }
  }

  kept
}

fn plain(char: Char) -> Char {
  match char {
    '‘' | '’' | 'ʻ' | 'ʼ' | '`' | '´' => '\''
    '“' | '”' | '„' => '"'
    '\u{2010}'..='\u{2015}' | '\u{2212}' => '-'  // Hyphens, dashes and the minus sign.
    else => char
  }
}

// Also ignores spaces, punctuation and accents on Latin letters. In other scripts a mark often
// makes another letter, so it counts, as digits and symbols do.
pub fn loose_key(name: Str) -> Text {
  var kept = "", follows_latin = false
  for char in unicode.nfd(key(name)).chars {
    category = unicode.category(char).label
    if category.starts_with("M") {
      if not follows_latin { kept.push_char(char) }
    } else {
      follows_latin = unicode.script(char) == :latin
      if char != ' ' and not category.starts_with("P") { kept.push_char(without_stroke(char)) }
    }
  }

  kept
}

// Unicode doesn't split these letters from their accents.
table without_stroke(char: Char) -> Char {
  'đ'  => 'd'
  'ħ'  => 'h'
  'ł'  => 'l'
  'ø'  => 'o'
  'ŧ'  => 't'
  else => char
}
