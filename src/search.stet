// Finds every copy of some needles in a text, with an Aho-Corasick automaton.
//
// A document's author chooses both the needles and the text, so time and memory have to be linear
// in their sizes. extra/multi_search either takes up to a kilobyte for each byte of the needles, or
// passes over copies that overlap.

part search_subset, proofs/search, proofs/search_words

import ./span { Span, add_span, are_within }
import ./spec/spelling { lies_over }

const root: u32 = 0

// A node stands for a word that some needle starts with, and the root for the empty word.
data Node {
  // Most nodes have one child, so the first is kept here. It's the root if there's none.
  first_child: u32 = root,
  first_byte: u8 = 0,
  has_other_children: Bool = false,
  // The node for the longest word that this one ends with.
  fallback: u32 = root,
  // The size of the longest needle that this word ends with, or 0.
  longest_needle: u32 = 0,
  depth: ProofOnly<Size> = proof_only(0),
  word: ProofOnly<List<u8>> = proof_only([]),
}

pub type Search {
  nodes: List<Node>,
  other_children: Map<(u32, u8), u32>,
  needles: ProofOnly<List<Text>>,
}

// A needle, and the node for as much of it as has been added.
data Cursor { needle: Str, node: u32 }

// An empty needle is never found.
pub fn Search.new(needles: [Str]) -> Search {
  claim result.is_ready()
  claim every text: Text {
    result.looks_for(text) == (needles.has(text) and not text.is_empty())
  }

  var search = Search { nodes: [Node {}], other_children: Map(), needles: proof_only(needles) }
  var cursors = needles.map(needle => Cursor { needle, node: root }), depth = 0

  // The needles are added side by side, since a node's fallback is found among the shallower nodes.
  loop {
    // The search works as it is for the needles that have ended, and the rest have a cursor.
    invariant search.is_sound() and search.is_no_deeper_than(depth) and depth >= 0
    invariant every cursor in cursors {
      cursor.needle.size >= depth
        and search.node_for(cursor.needle.bytes[..depth]) == Int(cursor.node)
    }

    invariant every needle in needles {
      needle.is_empty()
        or search.has_needle(needle)
        or (needle.size > depth and any cursor in cursors { cursor.needle == needle })
    }

    cursors.retain(cursor => cursor.needle.size > depth)
    if cursors.is_empty() { return search }

    spec before = search
    search.add_level(edit cursors, depth)
    prove every needle in needles {
      if before.has_needle(needle) { search.has_needle(needle) }
    } by {
      word_is_kept(before, search, needle)
    }

    depth += 1
  }
}

// Moves each cursor past its needle's byte at this depth.
fn Search.add_level(edit self, edit cursors: [Cursor], depth: Size) {
  proved require @is_sound() and @is_no_deeper_than(depth)
  proved require every cursor in cursors {
    cursor.needle.size > depth and @node_for(cursor.needle.bytes[..depth]) == Int(cursor.node)
  }

  proved require @has_true_words() and every cursor in cursors { @needles.has(cursor.needle) }

  claim @is_sound() and @is_no_deeper_than(depth + 1) and @extends(old self)
  claim @has_true_words() and @needles == old @needles
  claim every at, cursor in cursors {
    cursor.needle == (old cursors)[at].needle and @has_passed(cursor, depth)
  }

  for at in 0..cursors.size {
    invariant @is_sound() and @is_no_deeper_than(depth + 1) and @extends(old self)
    invariant every later in at..cursors.size { cursors[later] == (old cursors)[later] }

    // Adding to the search never moves a cursor that's been dealt with.
    invariant every done in 0..at {
      cursors[done].needle == (old cursors)[done].needle and @has_passed(cursors[done], depth)
    }

    Cursor { needle, node } = cursors[at]
    spec before = self
    proof word_is_kept(old self, self, needle.bytes[..depth])
    proof word_is_a_node(self, needle.bytes[..depth])
    proof node_has_its_word(self, needle.bytes[..depth])
    child = @child(node, needle[depth]) else @add_child(node, needle[depth])
    prove @word(child) == needle.bytes[..depth + 1]
    if needle.size == depth + 1 { @end_needle(child, u32(depth + 1)) }
    prove @extends(before)

    cursors[at].node = child
  }
}

fn Search.end_needle(edit self, node: u32, size: u32) {
  proved require @is_sound()
    and 0 < node < @nodes.size
    and @depth(node) == size
    and @is_no_deeper_than(size)
  proved require @has_true_words() and @ends_with_needle(@word(node))
  claim @is_sound() and @extends(old self) and @is_no_deeper_than(size) and @longest(node) >= size
  claim @has_true_words() and @needles == old @needles

  @nodes[node].longest_needle = size
}

fn Search.add_child(edit self, parent: u32, byte: u8) -> u32 {
  proved require @is_sound()
    and parent < @nodes.size
    and @edge(parent, byte) is none
    and @is_no_deeper_than(@depth(parent) + 1)
  proved require @has_true_words()
  claim @is_sound() and @extends(old self) and @is_no_deeper_than(@depth(parent) + 1)
  claim @has_true_words()
    and @needles == old @needles
    and @word(result) == (old self).word(parent) + [byte]
  claim @edge(parent, byte) == Int(result)

  child = u32(@nodes.size)
  fallback = if parent == root { root } else { @next(@nodes[parent].fallback, byte) }
  proof if parent != root { step_is_a_node(self, @fallback(parent), byte) }
  proof if parent != root {
    step_keeps_an_ending(self, @fallback(parent), byte, @word(parent))
  }

  prove is_ending(@word(fallback), @word(parent) + [byte])
  proof if @longest(fallback) > 0 {
    needle_ends_longer_text(self, @word(fallback), @word(parent) + [byte])
  }

  @nodes.push(Node {
    fallback,
    longest_needle: @nodes[fallback].longest_needle,
    depth: proof_only(@depth(parent) + 1),
    word: proof_only(@word(parent) + [byte]),
  })

  edit node = @nodes[parent]
  if node.first_child == root {
    node.first_child = child
    node.first_byte = byte
  } else {
    node.has_other_children = true
    @other_children[(parent, byte)] = child
  }

  prove every other in 0..@nodes.size {
    every next: u8 {
      @edge(other, next)
        == if other == parent and next == byte {
          some(Int(child))
        } else {
          (old self).edge(other, next)
        }
    }
  }

  prove @has_sound_nodes()
  prove @has_sound_edges()
  prove every other in 0..(old self).nodes.size {
    every next: u8 {
      if @depth(other) < @depth(parent) { @step(other, next) == (old self).step(other, next) }
    }
  } by {
    step_is_unchanged(old self, self, @depth(parent), other, next)
  }

  prove @has_sound_fallbacks()
  prove every other in 0..(old self).nodes.size { @word(other) == (old self).word(other) }

  child
}

fn Search.child(self, parent: u32, byte: u8) -> u32? {
  claim match result {
    some(child) => @edge(parent, byte) == Int(child)
    none => @edge(parent, byte) is none
  }

  node = @nodes[parent]
  if node.first_child != root and node.first_byte == byte { return node.first_child }
  if node.has_other_children { @other_children.get((parent, byte)) } else { none }
}

// Returns the node for the longest word that the text ends with, after one more byte of it.
fn Search.next(self, start: u32, byte: u8) -> u32 {
  proved require @is_sound() and start < @nodes.size
  claim result == @step(start, byte) and result < @nodes.size

  var node = start
  loop {
    decreases node

    if @child(node, byte) is some(child) { return child }
    if node == root { return root }
    node = @nodes[node].fallback
  }
}

// Returns the stretches of the text that needles cover, in order. Copies that overlap make one.
pub fn Search.spans(self, text: [u8]) -> List<Span> {
  proved require @is_ready()
  claim result.is_empty() == @allows(text)
  claim are_within(result, text.size)

  var spans = List<Span>(), node = root
  for at, byte in text {
    invariant node == @run(text[..at]) and node < @nodes.size
    invariant if spans.is_empty() {
      every end in 1..=at { @longest(@run(text[..end])) == 0 }
    }

    // A span is only ever added for a needle that's there.
    invariant spans.is_empty() or not @allows(text)

    node = @next(node, byte)
    size = @nodes[node].longest_needle
    if size == 0 { continue }

    proof what_is_seen_is_a_needle(self, text, at + 1)
    add_span(edit spans, Span { start: at + 1 - size, end: at + 1 })
  }

  prove every needle: Text {
    every at in 0..text.size {
      if @has_needle(needle) and not needle.is_empty() and appears_at(text, needle, at) {
        not spans.is_empty()
      }
    }
  } by {
    needle_is_seen(self, text, needle, at)
  }

  spans
}

pub spec fn Search.is_ready(self) -> Bool {
  @is_sound()
    and @has_true_words()
    and every needle in @needles { needle.is_empty() or @has_needle(needle) }
}

pub spec fn Search.looks_for(self, needle: Str) -> Bool {
  @needles.has(needle) and not needle.is_empty()
}

// The text holds nothing that the search looks for.
pub spec fn Search.allows(self, text: [u8]) -> Bool {
  every needle: Text {
    if @looks_for(needle) { not text.contains(needle) }
  }
}

spec fn Search.is_sound(self) -> Bool {
  @has_sound_nodes() and @has_sound_edges() and @has_sound_fallbacks()
}

spec fn Search.has_needle(self, needle: [u8]) -> Bool {
  @node_for(needle) is some(node) and 0 <= node < @nodes.size and @longest(node) >= needle.size
}
