// What a value's labels decide: how it's treated, and how widely it's searched for if it's hidden.
import ./audience { Audience }
import ./breadth { Breadth }
import ./treatment { Treatment }

pub data Handling { treatment: Treatment, breadth: Breadth }

// Returns the handling of a value that has these labels, and is inside one that's handled so.
pub fn Handling.with_labels(self, labels: [Text], audience: Audience) -> Handling {
  Handling {
    treatment: audience.treatment_of(labels, @treatment),
    breadth: audience.breadth_of(labels, @breadth),
  }
}

// The search stays as it was.
pub fn Handling.dropped(self) -> Handling { Handling { treatment: :drop, breadth: @breadth } }
