// Finding a voter's precinct by its number, its neighborhood or a street.
import text_search
import ../../src/records { PrecinctDetails }
import ../../src/voters { ListedPrecinct }

pub fn matching(precincts: [ListedPrecinct], search: Str) -> List<ListedPrecinct> {
  words = search_words(search)
  precincts.filter(precinct => is_match(precinct.details, words))
}

// A house number is dropped, or "2 Main St" would hide every precinct on that street but 102.
fn search_words(search: Str) -> List<Text> {
  var words = search.words().list().map(word => Text(word.trim_chars(punctuation)))
  words.retain(word => not word.is_empty())
  while words.size > 1 and is_house_number(words[0]) { _ = words.remove(0) }
  words
}

const punctuation = ascii_set(".,#")

// It may be written as 12B, 34-12 or 12 1/2. A word such as "5th" is the street's name.
fn is_house_number(word: Str) -> Bool {
  is_ordinal = ["st", "nd", "rd", "th"].any(ending => word.lower_ascii().ends_with(ending))
  word.bytes.any(byte => byte.is_digit()) and not is_ordinal
}

// The polling place isn't searched, since it may be on a street that votes somewhere else.
fn is_match(details: PrecinctDetails, words: [Text]) -> Bool {
  text = "Precinct {details.number} {details.name} {details.streets}"
  words.all(word => text_search.contains(text, word))
}
