// Looks for just some of a search's needles, which costs far less than a second search for them.
part of search

pub type Subset {
  // For each node, the size of the longest of these needles that its word ends with, or 0.
  longest: List<u32>,
  max_size: Size = 0,
  pub readonly needles: ProofOnly<List<Text>>,
}

pub fn Search.subset(self, needles: [Str]) -> Subset {
  proved require @is_ready()
  claim @owns(result)
  claim every needle: Text { result.needles.has(needle) == needles.has(needle) }

  var subset = Subset { longest: List.filled(@nodes.size, u32(0)), needles: proof_only(needles) }
  for needle in needles {
    subset.longest[@node_of(needle)] = u32(needle.size)
    subset.max_size = max(subset.max_size, needle.size)
  }

  for node in 1..@nodes.size {
    if subset.longest[node] == 0 { subset.longest[node] = subset.longest[@nodes[node].fallback] }
  }

  subset
}

fn Search.node_of(self, needle: [u8]) -> u32 {
  proved require @is_ready()
  claim result < @nodes.size and @word(result) == needle and @depth(result) == needle.size

  var node = root
  for byte in needle {
    node = @child(node, byte) else panic("a subset only has needles of its search")
  }

  node
}

// Like `spans`, but only for the copies of the subset's needles that cover both positions. A copy
// that's the whole text doesn't count.
pub fn Search.spans_over(self, subset: Subset, text: [u8], first: Size, last: Size) -> List<Span> {
  proved require @is_ready() and @owns(subset)
  require first <= text.size
  claim if not result.is_empty() { subset.has_one_over(text, first, last) }

  // No such copy reaches further than this.
  (start, end) = (max(first - subset.max_size, 0), min(last + subset.max_size, text.size))
  var spans = List<Span>(), node = root
  for at in start..end {
    invariant node < @nodes.size and @depth(node) <= at and is_ending(@word(node), text[..at])

    proof step_is_a_node(self, node, text[at])
    proof step_keeps_an_ending(self, node, text[at], text[..at])
    node = @next(node, text[at])
    if at < last { continue }

    // The next longest needle ends at the node's fallback.
    ending = if subset.longest[node] == text.size { @nodes[node].fallback } else { node }
    size = subset.longest[ending]
    if size == 0 or at + 1 - size > first { continue }

    proof ending_lies_over(subset, @word(ending), size, text, at + 1, first, last)
    add_span(edit spans, Span { start: at + 1 - size, end: at + 1 })
  }

  spans
}

// The subset was made for this search.
pub spec fn Search.owns(self, subset: Subset) -> Bool {
  subset.longest.size == @nodes.size and every node, size in subset.longest {
    size <= @depth(node) and (size == 0 or subset.has_ending(@word(node), size))
  }
}

spec fn Subset.has_ending(self, word: [u8], size: Int) -> Bool {
  any needle in @needles { needle.size == size and is_ending(needle, word) }
}

spec fn Subset.has_one_over(self, text: [u8], first: Int, last: Int) -> Bool {
  any needle in @needles {
    not needle.is_empty() and lies_over(text, needle, first, last)
  }
}

proof fn ending_lies_over(
  subset: Subset,
  word: [u8],
  size: Int,
  text: [u8],
  end: Int,
  first: Int,
  last: Int,
) {
  require 0 <= end <= text.size, is_ending(word, text[..end]), subset.has_ending(word, size)
  require 0 < size < text.size, end - size <= first, last < end
  claim subset.has_one_over(text, first, last)

  prove every needle in subset.needles {
    if needle.size == size and is_ending(needle, word) {
      appears_at(text, needle, end - size) and lies_over(text, needle, first, last)
    }
  }
}
