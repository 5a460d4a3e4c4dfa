// Why the search never misses a needle.
//
// While a copy of a needle is being read, the node for the part that's been read is always the
// current node or one of its fallbacks. When the copy ends, that node has a needle, and so does
// each node that falls back to it.
part of search

spec fn Search.edge(self, parent: Int, byte: u8) -> Int? {
  if not (0 <= parent < @nodes.size and parent < 1 << 32) { return none }
  node = @nodes[parent]
  if node.first_child != root and node.first_byte == byte { return Int(node.first_child) }
  if node.has_other_children and @other_children.get((u32(parent), byte)) is some(child) {
    Int(child)
  } else {
    none
  }
}

spec fn Search.fallback(self, node: Int) -> Int {
  if 0 <= node < @nodes.size { @nodes[node].fallback } else { 0 }
}

spec fn Search.longest(self, node: Int) -> Int {
  if 0 <= node < @nodes.size { @nodes[node].longest_needle } else { 0 }
}

spec fn Search.depth(self, node: Int) -> Int {
  if 0 <= node < @nodes.size { @nodes[node].depth } else { 0 }
}

// What `next` returns.
spec fn Search.step(self, node: Int, byte: u8) -> Int {
  decreases max(node, 0)

  if @edge(node, byte) is some(child) { return child }
  if 0 <= @fallback(node) < node { @step(@fallback(node), byte) } else { 0 }
}

// The node that the search is at after reading the text.
spec fn Search.run(self, text: [u8]) -> Int {
  last = text.last() else return 0
  @step(@run(text[..text.size - 1]), last)
}

// The node that stands for the word.
spec fn Search.node_for(self, word: [u8]) -> Int? {
  last = word.last() else return 0
  @edge(try @node_for(word[..word.size - 1]), last)
}

spec fn Search.falls_back_to(self, node: Int, target: Int) -> Bool {
  decreases max(node, 0)

  node == target or (0 <= @fallback(node) < node and @falls_back_to(@fallback(node), target))
}

spec fn Search.has_sound_nodes(self) -> Bool {
  1 <= @nodes.size <= 1 << 32
    and @depth(0) == 0
    and @longest(0) == 0
    and (every node in 1..@nodes.size {
      @fallback(node) < node
        and @depth(@fallback(node)) < @depth(node)
        and @longest(@fallback(node)) <= @longest(node) <= @depth(node) <= node
    })
    and (every (parent, _), _ in @other_children {
      parent < @nodes.size and @nodes[parent].has_other_children
    })
    and every node in @nodes {
      if node.has_other_children { node.first_child != root }
    }
}

spec fn Search.has_sound_edges(self) -> Bool {
  every parent in 0..@nodes.size {
    every byte: u8 {
      if @edge(parent, byte) is some(child) {
        0 < child < @nodes.size and @depth(child) == @depth(parent) + 1
      }
    }
  }
}

spec fn Search.has_sound_fallbacks(self) -> Bool {
  opaque
  every parent in 0..@nodes.size {
    every byte: u8 {
      if @edge(parent, byte) is some(child) {
        @fallback(child) == if parent == 0 { 0 } else { @step(@fallback(parent), byte) }
      }
    }
  }
}

spec fn Search.is_no_deeper_than(self, limit: Int) -> Bool {
  every node in 0..@nodes.size { @depth(node) <= limit }
}

spec fn Search.has_passed(self, cursor: Cursor, depth: Int) -> Bool {
  0 <= depth < cursor.needle.size
    and @node_for(cursor.needle.bytes[..depth + 1]) == Int(cursor.node)
    and cursor.node < @nodes.size
    and if cursor.needle.size == depth + 1 { @longest(cursor.node) > depth }
}

// Nothing that the earlier search had is lost.
spec fn Search.extends(self, earlier: Search) -> Bool {
  earlier.nodes.size <= @nodes.size and every node in 0..earlier.nodes.size {
    @depth(node) == earlier.depth(node)
      and @fallback(node) == earlier.fallback(node)
      and @longest(node) >= earlier.longest(node)
      and every byte: u8 {
        if earlier.edge(node, byte) is some(child) { @edge(node, byte) == child }
      }
  }
}

proof fn step_is_a_node(search: Search, node: Int, byte: u8) {
  require search.has_sound_nodes(), search.has_sound_edges(), 0 <= node < search.nodes.size
  claim 0 <= search.step(node, byte) < search.nodes.size
  claim search.depth(search.step(node, byte)) <= search.depth(node) + 1
  decreases node

  if node > 0 { step_is_a_node(search, search.fallback(node), byte) }
}

// A step only looks at nodes that are no deeper than the one that it starts from.
proof fn step_is_unchanged(before: Search, after: Search, depth: Int, node: Int, byte: u8) {
  require before.has_sound_nodes(), 0 <= node < before.nodes.size, before.depth(node) < depth
  require every other in 0..before.nodes.size {
    after.fallback(other) == before.fallback(other)
      and if before.depth(other) < depth { after.edge(other, byte) == before.edge(other, byte) }
  }

  claim after.step(node, byte) == before.step(node, byte)
  decreases node

  if node > 0 {
    step_is_unchanged(before, after, depth, before.fallback(node), byte)
  }
}

proof fn word_is_kept(before: Search, after: Search, word: [u8]) {
  require after.extends(before)
  claim if before.node_for(word) is some(node) { after.node_for(word) == node }

  if word.size > 0 { word_is_kept(before, after, word[..word.size - 1]) }
}

proof fn word_is_a_node(search: Search, word: [u8]) {
  require search.has_sound_nodes(), search.has_sound_edges()
  claim if search.node_for(word) is some(node) {
    0 <= node < search.nodes.size and search.depth(node) == word.size
  }

  if word.size > 0 { word_is_a_node(search, word[..word.size - 1]) }
}

proof fn run_is_a_node(search: Search, text: [u8]) {
  require search.is_sound()
  claim 0 <= search.run(text) < search.nodes.size

  if text.last() is some(last) {
    run_is_a_node(search, text[..text.size - 1])
    step_is_a_node(search, search.run(text[..text.size - 1]), last)
  }
}

proof fn falls_back_to_root(search: Search, node: Int) {
  require search.has_sound_nodes(), 0 <= node < search.nodes.size
  claim search.falls_back_to(node, 0)
  decreases node

  if node > 0 { falls_back_to_root(search, search.fallback(node)) }
}

proof fn needles_are_inherited(search: Search, node: Int, target: Int) {
  require search.has_sound_nodes(),
    0 <= node < search.nodes.size,
    search.falls_back_to(node, target)
  claim search.longest(node) >= search.longest(target)
  decreases node

  if node != target { needles_are_inherited(search, search.fallback(node), target) }
}

proof fn step_follows_edge(search: Search, node: Int, target: Int, byte: u8, child: Int) {
  require search.is_sound(), 0 <= node < search.nodes.size
  require search.falls_back_to(node, target), search.edge(target, byte) == child
  claim search.falls_back_to(search.step(node, byte), child)
  decreases node

  if node != target {
    step_follows_edge(search, search.fallback(node), target, byte, child)
  }
}

proof fn run_follows_word(search: Search, text: [u8], word: [u8], at: Int) {
  require search.is_sound(), appears_at(text, word, at)
  claim if search.node_for(word) is some(node) {
    search.falls_back_to(search.run(text[..at + word.size]), node)
  }

  decreases word.size

  if word.last() is some(last) {
    start = word[..word.size - 1]
    run_follows_word(search, text, start, at)
    run_is_a_node(search, text[..at + start.size])
    if search.node_for(start) is some(parent) and search.edge(parent, last) is some(child) {
      step_follows_edge(search, search.run(text[..at + start.size]), parent, last, child)
    }
  } else {
    falls_back_to_root(search, search.run(text[..at]))
  }
}

proof fn needle_is_seen(search: Search, text: [u8], needle: [u8], at: Int) {
  require search.is_sound(), search.has_needle(needle), appears_at(text, needle, at)
  claim search.longest(search.run(text[..at + needle.size])) >= needle.size

  run_follows_word(search, text, needle, at)
  run_is_a_node(search, text[..at + needle.size])
  if search.node_for(needle) is some(node) {
    needles_are_inherited(search, search.run(text[..at + needle.size]), node)
  }
}
