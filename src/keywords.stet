// Looks for many texts in one pass, so that a ticket isn't read again for each that the rules name.
import extra/multi_search

// The searcher's tables can take nearly a kilobyte for each of these. Words past the limit are left
// out, and have to be looked for one at a time.
const most_bytes = 100_000

// `positions` numbers the words from 0, in the order that the searcher has them.
pub type Keywords { positions: Map<Text, Int>, searcher: multi_search.Searcher }

pub fn Keywords.new(words: [Text]) -> Keywords {
  var positions = Map<Text, Int>(), room = most_bytes
  for word in words {
    if word.is_empty() or word.size > room or positions.has(word) { continue }
    positions[word] = positions.size
    room -= word.size
  }

  needles = positions.keys()
  searcher = multi_search.compile(needles.map(word => word.bytes), :overlapping, ignore_case: false)
    else panic("no word is empty, and their size is limited")

  Keywords { positions, searcher }
}

// Which of the keywords a text has.
pub type Found { positions: read Map<Text, Int>, is_found: List<Bool> }

pub fn Keywords.find_in(self, text: Str) -> Found {
  var is_found = List.filled(@positions.size, false)
  @searcher.each_end(text.bytes, (_, at) => is_found[at] = true)
  Found { positions: @positions, is_found }
}

// Returns none if the word wasn't looked for.
pub fn Found.has(self, word: Str) -> Bool? {
  word.is_empty() or @is_found[try @positions.get(word)]
}
