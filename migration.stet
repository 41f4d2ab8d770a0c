// How a release's records are made from those of the release before it.

pub module

import ./layout { Field, Value }

// Steps apply in order, and each can be undone exactly. Fields are matched by name afterward, so
// putting them in another order needs no step.
pub type Step =
  // Gives the field with the first name the second.
  | rename(Text, Text)
  // Gives the field of that name a range or a length that includes its old one.
  | widen(Field)
  // Replaces a text field with two, which get what's before and after its first separator. If
  // nothing comes after one, the first field gets all of the text, and the second is empty.
  | split(Text, Ascii, Field, Field)
  // Adds a field, which has this value in every record that's migrated.
  | add(Field, Value)
  // Drops a field. Every record has to have this value in it, so that nothing is lost.
  | drop(Text, Value)

// The steps don't lead from the old layout to the new one. Each case names a field.
pub type BadSteps =
  | unknown_field(Text)
  | name_taken(Text)
  | not_wider(Text)
  | not_text(Text)
  | wrong_value(Text)
  | result_differs(Text)

pub BadSteps is Shown {
  fn text(self) -> Text {
    match self {
      :unknown_field(name) => "a step uses the field {name}, which doesn't exist by then"
      :name_taken(name) => "a step makes the field {name}, which exists already"
      :not_wider(name) => "the widened field {name} doesn't hold all that it did"
      :not_text(name) => "a split uses the field {name}, which isn't text"
      :wrong_value(name) => "a step gives the field {name} a value that it can't hold"
      :result_differs(name) => "the steps and the new layout disagree about the field {name}"
    }
  }
}
