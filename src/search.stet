// Finds every copy of some needles in a text, with an Aho-Corasick automaton.
//
// A document's author chooses both the needles and the text, so time and memory have to be linear
// in their sizes. extra/multi_search either takes up to a kilobyte for each byte of the needles, or
// passes over copies that overlap.

pub data Span { start: Size, end: Size }

const root: u32 = 0

// A node stands for a word that some needle starts with, and the root for the empty word.
data Node {
  // Most nodes have one child, so the first is kept here. It's the root if there's none.
  first_child: u32 = root,
  first_byte: u8 = 0,
  has_other_children: Bool = false,
  // The node for the longest word that this one ends with.
  fallback: u32 = root,
  // The size of the longest needle that this word ends with, or 0.
  longest_needle: u32 = 0,
}

pub type Search { nodes: List<Node>, other_children: Map<(u32, u8), u32> }

// A needle, and the node for as much of it as has been added.
data Cursor { needle: Str, node: u32 }

// An empty needle is never found.
pub fn Search.new(needles: [Str]) -> Search {
  var search = Search { nodes: [Node {}], other_children: Map() }
  var cursors = needles.map(needle => Cursor { needle, node: root }), depth = 0

  // The needles are added side by side, since a node's fallback is found among the shallower nodes.
  loop {
    cursors.retain(cursor => cursor.needle.size > depth)
    if cursors.is_empty() { return search }

    for edit cursor in cursors {
      byte = cursor.needle[depth]
      cursor.node = search.child(cursor.node, byte) else search.add_child(cursor.node, byte)
      if cursor.needle.size == depth + 1 {
        search.nodes[cursor.node].longest_needle = u32(depth + 1)
      }
    }

    depth += 1
  }
}

fn Search.add_child(edit self, parent: u32, byte: u8) -> u32 {
  child = u32(@nodes.size)
  fallback = if parent == root { root } else { @next(@nodes[parent].fallback, byte) }
  @nodes.push(Node { fallback, longest_needle: @nodes[fallback].longest_needle })

  edit node = @nodes[parent]
  if node.first_child == root {
    node.first_child = child
    node.first_byte = byte
  } else {
    node.has_other_children = true
    @other_children[(parent, byte)] = child
  }

  child
}

fn Search.child(self, parent: u32, byte: u8) -> u32? {
  node = @nodes[parent]
  if node.first_child != root and node.first_byte == byte { return node.first_child }
  if node.has_other_children { @other_children.get((parent, byte)) } else { none }
}

// Returns the node for the longest word that the text ends with, after one more byte of it.
fn Search.next(self, start: u32, byte: u8) -> u32 {
  var node = start
  loop {
    if @child(node, byte) is some(child) { return child }
    if node == root { return root }
    node = @nodes[node].fallback
  }
}

// Returns the stretches of the text that needles cover, in order. Copies that overlap make one.
pub fn Search.spans(self, text: Str) -> List<Span> {
  var spans = List<Span>(), node = root
  for at, byte in text.bytes {
    node = @next(node, byte)
    size = @nodes[node].longest_needle
    if size == 0 { continue }

    var start: Size = at + 1 - size
    while spans.last() is some(last) and last.end > start {
      start = min(start, last.start)
      _ = spans.pop()
    }

    spans.push(Span { start, end: at + 1 })
  }

  spans
}
