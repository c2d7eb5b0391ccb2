// Puts a drag's answers into words, for the tests and for the scripts in test/.
import dragscript { Edit, Refusal, ShapeEdit }

// As in "gap=15".
pub fn edit_words(offer: Edit) -> Text { assignment(offer.constant, offer.to) }

// As in "w=110 h=60".
pub fn shape_edit_words(offer: ShapeEdit) -> Text {
  offer.changes().map(change => assignment(change.constant, change.to)).join(" ")
}

fn assignment(constant: Str, value: Int) -> Text { "{constant}={value}" }

// As in "gap: no_value, gave up".
pub fn refusal_words(refusal: Refusal) -> Text {
  "{refusal.constant}: {refusal.reason}{if refusal.gave_up { ", gave up" } else { "" }}"
}
