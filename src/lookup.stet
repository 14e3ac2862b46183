// What comes of looking for a dish or an ingredient by a name that a cook has typed.
import printf

// The first position that has the name, or else the name that was probably meant, if any is close.
pub type Lookup = found(Size) | missing(likely_meant: Text?)

pub type NameKind = ingredient | dish

pub data UnknownName { kind: NameKind, name: Text, likely_meant: Text? }

pub UnknownName is Shown {
  fn text(self) -> Text {
    hint = if @likely_meant is some(meant) { " Did you mean {meant}?" } else { "" }
    "The cookbook has no {@kind.name} called \"{printf.replace_control_chars(@name)}\".{hint}"
  }
}
