// What the long lists share.
import text_search

// Whether each word is somewhere in one of the texts. The words have to be folded already, as those
// from `Query.search_words` are.
pub fn has_words(words: [Text], texts: [Text]) -> Bool {
  words.all(word => texts.any(text => text_search.fold(text).contains(word)))
}

// A search goes through every bundle that there has ever been, and its words can come from a link.
test "a row costs no more to search because a word is long" {
  words: List<Text> = ["b".repeat(500_000)]
  for number in 0..200_000 {
    expect not has_words(words, ["{number}", "bands", "34B", "R-1"])
  }
}
