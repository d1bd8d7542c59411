// Finding a voter's precinct by its number, its neighborhood or a street.
import text_search
import unicode
import ../../src/records { PrecinctDetails }
import ../../src/voters { ListedPrecinct }

table StreetKind | short: Str | long: Str {
  street         | "st"       | "street"
  avenue         | "ave"      | "avenue"
  road           | "rd"       | "road"
  drive          | "dr"       | "drive"
  lane           | "ln"       | "lane"
  court          | "ct"       | "court"
  place          | "pl"       | "place"
  square         | "sq"       | "square"
  boulevard      | "blvd"     | "boulevard"
}

// A word of a search and the kinds of street that follow it, which have to be found together.
data Phrase { word: Text, kinds: List<StreetKind> = [] }

pub fn matching(precincts: [ListedPrecinct], search: Str) -> List<ListedPrecinct> {
  phrases = phrases_of(search_words(search))
  precincts.filter(precinct => is_match(precinct.details, phrases))
}

// A house number is dropped, or "2 Main St" would hide every precinct on that street but 102.
fn search_words(search: Str) -> List<Text> {
  var words = search.words().list().map(word => Text(word.trim_chars(punctuation)))
  words.retain(word => not word.is_empty())
  while words.size > 1 and is_house_number(words[0]) { _ = words.remove(0) }
  words
}

const punctuation = ascii_set(".,;#")

// It may be written as 12B, 34-12 or 12 1/2. A word such as "5th" is the street's name.
fn is_house_number(word: Str) -> Bool {
  is_ordinal = ["st", "nd", "rd", "th"].any(ending => word.lower_ascii().ends_with(ending))
  word.bytes.any(byte => byte.is_digit()) and not is_ordinal
}

fn phrases_of(words: [Text]) -> List<Phrase> {
  var phrases = List<Phrase>()
  for word in words {
    if not phrases.is_empty() and kind_of(word) is some(kind) {
      phrases[phrases.size - 1].kinds.push(kind)
    } else {
      phrases.push(Phrase { word })
    }
  }

  phrases
}

fn kind_of(word: Str) -> StreetKind? {
  folded = text_search.fold(word)
  StreetKind.all.first_where(kind => folded == kind.short or folded == kind.long)
}

// Whatever isn't in the number or the neighborhood has to be in one street. The polling place isn't
// searched, since it may be on a street that votes somewhere else.
fn is_match(details: PrecinctDetails, phrases: [Phrase]) -> Bool {
  number = "Precinct {details.number}"
  rest = phrases.filter(it => not it.is_in_number(number) and not it.is_in_place(details.name))
  if rest.is_empty() { return true }

  // This runs at each keystroke, and most precincts are ruled out without splitting their streets.
  if not rest.all(it => text_search.contains(details.streets, it.word)) { return false }
  unicode.split_where(details.streets, ends_street)
    .any(street => rest.all(it => it.is_in_place(street)))
}

// That's a comma, a semicolon or any kind of line break.
fn ends_street(char: Char) -> Bool {
  char is ',' | ';' | '\n'..='\r' | '\u{85}' | '\u{2028}' | '\u{2029}'
}

fn Phrase.is_in_number(self, number: Str) -> Bool {
  @kinds.is_empty() and text_search.contains(number, @word)
}

// `place` is one street, or a neighborhood.
fn Phrase.is_in_place(self, place: Str) -> Bool {
  text_search.contains(place, @word) and @kinds.all(kind => kind.is_word_of(place))
}

// It has to be a whole word, or the "st" in Chestnut Ave would do for Chestnut St.
fn StreetKind.is_word_of(self, place: Str) -> Bool {
  folded = text_search.fold(place)
  unicode
    .split_where(folded, char => not unicode.is_word_char(char))
    .any(word => word == @short or word == @long)
}
