// How widely a hidden text's echoes are searched for.

// Each search comes on top of those before it.
pub type Breadth = exact | loose | pieces

// `cut` is the search for exact echoes that a mask cuts through.
pub type SearchKind = exact | cut | loose | pieces

pub fn Breadth.includes(self, search: SearchKind) -> Bool {
  match search {
    :exact | :cut => true
    :loose => self is :loose | :pieces
    :pieces => self is :pieces
  }
}
