// Hides the decoys' names in text that a renter will read.
import unicode

// `longest` is the size of the longest key.
pub type Redactor { keys: Set<Text>, longest: Int }

pub fn Redactor.new(names: [Text]) -> Redactor {
  keys = names.map(name => letters_of(name).map(letter => key_of(letter)).join(""))
  Redactor { keys: Set.of(keys), longest: keys.map(key => key.size).max() else 0 }
}

fn letters_of(text: Str) -> List<Str> { unicode.graphemes(text).list() }

// A letter's key is the same in any case, and is empty for a space or anything else that's unseen.
fn key_of(letter: Str) -> Text {
  unicode.name_key(unicode.trim_where(letter, unicode.is_default_ignorable))
}

// Puts "[name]" for each whole name, even inside a longer word. Names that overlap get just one.
pub fn Redactor.redact(self, text: Str) -> Text {
  letters = letters_of(text)
  keys = letters.map(letter => key_of(letter))
  var redacted = "", hidden_until = 0
  for at, letter in letters {
    size = @name_size(keys[at..])
    if at >= hidden_until {
      redacted.add(if size > 0 { "[name]" } else { letter })
    }

    hidden_until = max(hidden_until, at + size)
  }

  redacted
}

// Returns how many of the letters go to the longest name that they begin with, or 0 if there's
// none.
fn Redactor.name_size(self, keys: [Text]) -> Int {
  var spelled = "", size = 0
  for at, key in keys {
    spelled.add(key)
    if spelled.is_empty() or spelled.size > @longest { break }
    if not key.is_empty() and @keys.has(spelled) { size = at + 1 }
  }

  size
}
