// Which rows a search finds, in the bundles, the queue, the releases and the past orders.
import text_search

// Something that a row names by its number, as in "Order 12".
pub type Noun = bundle | release | order
pub data Reference { noun: Noun, number: Int }

// `reference` is set if that's all that the words are.
pub type Search { words: List<Text>, pub readonly reference: Reference? }

// The words have to be folded already, as those from `Query.search_words` are.
pub fn Search.new(words: [Text]) -> Search { Search { words, reference: read_reference(words) } }

fn read_reference(words: [Text]) -> Reference? {
  [noun, number] = words else return none
  Reference { noun: try Noun.from_name(noun), number: try number.parse_digits(10) }
}

// Whether it finds a row that has these references, and shows these other texts.
pub fn Search.finds(self, references: [Reference], texts: fn() -> List<Text>) -> Bool {
  if @reference is some(reference) { return references.has(reference) }
  if @words.is_empty() { return true }
  named = references.map(it => "{it.noun.name} {it.number}")
  shown = text_search.fold((named + texts()).join(" "))
  @words.all(word => shown.contains(word))
}

// Someone who types just "7" is after order 7, and not every order that's due in 2027.
pub fn Search.looks_in_dates(self) -> Bool {
  not (@words is [word] and word.size < 4 and word.parse_digits(10) is not none)
}

expect Search(each(["2027"], ["mar"], ["mar", "7"], ["7", "7"])).looks_in_dates()
expect not Search([each("7", "027")]).looks_in_dates()
expect Search(["order", each("12", "012")]).reference == Reference { noun: :order, number: 12 }

expect Search(each(["order"], ["order", "1", "rose"], ["order", "-1"], ["lot", "1"])).reference
  is none

// A search goes through every bundle that there has ever been, and its words can come from a link.
test "a row costs no more to search because a word is long" {
  search = Search(["b".repeat(500_000)])
  for number in 0..200_000 {
    expect not search.finds([Reference { noun: :bundle, number }], () => ["bands", "34B", "R-1"])
  }
}
