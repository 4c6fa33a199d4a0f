// The workshop's two text fields. Whatever differs between them is here, and bench.stet treats them
// alike.
import ./changes { Change }
import ./design { Design }

pub type Field = name | tip

pub fn Field.text_in(self, design: Design) -> Text {
  match self {
    :name => design.name
    :tip => design.tip
  }
}

pub fn Field.change_to(self, text: Str) -> Change {
  match self {
    :name => :name(text)
    :tip => :tip(text)
  }
}

// Whether typing that has come to this text is taken back, so that it leaves nothing to undo.
pub fn Field.is_called_off(self, text: Str, began_as: Str) -> Bool {
  match self {
    // Rubbing out the whole name leaves the old one, and not its first letter.
    :name => text.is_empty()

    // A tip may be empty, so it's only called off by ending where it began.
    :tip => text == began_as
  }
}
