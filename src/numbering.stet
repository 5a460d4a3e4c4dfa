// Writes the position that a changed key ends with, which keeps it apart from the other keys.

// The spare digits are subscripts, which ordinary hidden text, such as an id or a PIN, can't spell.
pub type Digits = usual | spare

pub fn suffix(position: Size, digits: Digits) -> Text {
  claim never panics
  claim if digits is :usual { result.bytes == "#".bytes + signed_decimal(position) }

  match digits {
    :usual => "#{position}"
    :spare => "₍{subscript(position)}₎"
  }
}

const subscripts: [Str; 10] = ["₀", "₁", "₂", "₃", "₄", "₅", "₆", "₇", "₈", "₉"]

fn subscript(number: Size) -> Text {
  var text = "", rest = number
  loop {
    decreases rest

    text.insert(0, subscripts[rest % 10])
    if rest < 10 { return text }
    rest /= 10
  }
}
