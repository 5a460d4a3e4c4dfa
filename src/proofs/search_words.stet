// Why the search never finds a needle that isn't there.
//
// The text that's been read always ends with the current node's word, and a node only has a needle
// if its word ends with one.
part of search

spec fn Search.word(self, node: Int) -> [u8] {
  if 0 <= node < @nodes.size { @nodes[node].word } else { [] }
}

spec fn is_ending(ending: [u8], text: [u8]) -> Bool {
  appears_at(text, ending, text.size - ending.size)
}

spec fn Search.ends_with_needle(self, text: [u8]) -> Bool {
  opaque
  any needle in @needles { not needle.is_empty() and is_ending(needle, text) }
}

spec fn Search.has_true_words(self) -> Bool {
  @word(0).is_empty() and every node in 0..@nodes.size {
    (node == 0 or is_ending(@word(@fallback(node)), @word(node)))
      and (@longest(node) == 0 or @ends_with_needle(@word(node)))
      and every byte: u8 {
        if @edge(node, byte) is some(child) { @word(child) == @word(node) + [byte] }
      }
  }
}

proof fn needle_ends_longer_text(search: Search, ending: [u8], text: [u8]) {
  require search.ends_with_needle(ending), is_ending(ending, text)
  claim search.ends_with_needle(text)
}

proof fn node_has_its_word(search: Search, word: [u8]) {
  require search.has_true_words()
  claim if search.node_for(word) is some(node) { search.word(node) == word }

  if word.size > 0 { node_has_its_word(search, word[..word.size - 1]) }
}

proof fn step_keeps_an_ending(search: Search, node: Int, byte: u8, text: [u8]) {
  require search.has_sound_nodes(), search.has_true_words(), 0 <= node < search.nodes.size
  require is_ending(search.word(node), text)
  claim is_ending(search.word(search.step(node, byte)), text + [byte])
  decreases node

  if node > 0 {
    step_keeps_an_ending(search, search.fallback(node), byte, text)
  }
}

proof fn run_keeps_an_ending(search: Search, text: [u8]) {
  require search.is_sound(), search.has_true_words()
  claim is_ending(search.word(search.run(text)), text)

  if text.last() is some(last) {
    start = text[..text.size - 1]
    run_keeps_an_ending(search, start)
    run_is_a_node(search, start)
    step_keeps_an_ending(search, search.run(start), last, start)
  }
}

proof fn what_is_seen_is_a_needle(search: Search, text: [u8], end: Int) {
  require search.is_sound(), search.has_true_words(), 0 <= end <= text.size
  require search.longest(search.run(text[..end])) > 0
  claim not search.allows(text)

  run_keeps_an_ending(search, text[..end])
  needle_ends_longer_text(search, search.word(search.run(text[..end])), text[..end])
}
