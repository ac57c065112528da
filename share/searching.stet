// What the long lists' searches share.
import text_search

// Something that a row names by its number, as in "Order 12".
pub type Noun = bundle | release | order
pub data Name { noun: Noun, number: Int }

// `name` is set if that's all that the words are.
pub type Search { words: List<Text>, pub readonly name: Name? }

// The words have to be folded already, as those from `Query.search_words` are.
pub fn Search.new(words: [Text]) -> Search { Search { words, name: read_name(words) } }

fn read_name(words: [Text]) -> Name? {
  [noun, number] = words else return none
  Name { noun: try Noun.from_name(noun), number: try number.parse_digits(10) }
}

// Whether it finds a row that has these names, and shows these other texts.
pub fn Search.finds(self, names: [Name], texts: fn() -> List<Text>) -> Bool {
  if @name is some(name) { return names.has(name) }
  if @words.is_empty() { return true }
  shown = text_search.fold((names.map(it => "{it.noun.name} {it.number}") + texts()).join(" "))
  @words.all(word => shown.contains(word))
}

expect Search(["order", each("12", "012")]).name == Name { noun: :order, number: 12 }
expect Search(each(["order"], ["order", "1", "rose"], ["order", "-1"], ["lot", "1"])).name is none

// A search goes through every bundle that there has ever been, and its words can come from a link.
test "a row costs no more to search because a word is long" {
  search = Search(["b".repeat(500_000)])
  for number in 0..200_000 {
    expect not search.finds([Name { noun: :bundle, number }], () => ["bands", "34B", "R-1"])
  }
}
