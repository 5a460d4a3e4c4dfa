// How widely a hidden text's echoes are searched for.

// Each search comes on top of those before it.
pub type Breadth = exact | loose | pieces

pub fn Breadth.includes(self, search: Breadth) -> Bool {
  match search {
    :exact => true
    :loose => self is :loose | :pieces
    :pieces => self is :pieces
  }
}
