// What the supervisors' two long lists share.
import text_search

// Whether each word is somewhere in one of the texts.
pub fn has_words(words: [Text], texts: [Text]) -> Bool {
  words.all(word => texts.any(text => text_search.contains(text, word)))
}
