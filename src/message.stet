// What a rule tells the visitor, and how the fields' values are put into it.

import ./point { FieldId, Fields }
import ./values { Values, text_of, value_of }

// "{fee} is due" is an empty opening, and then a slot for the fee with " is due" after it. The
// words are as they're shown, so a brace or a quote in them means nothing more.
pub data Message { opening: Text = "", slots: List<Slot> = [] }
pub data Slot { field: FieldId, after: Text = "" }

// By the rule's name. They're kept apart from the rules, so nothing that decides on an entry sees
// them.
pub type Messages = Map<Text, Message>

pub fn Message.add_words(edit self, words: Str) {
  if edit @slots.last() is some(slot) { slot.after += words } else { @opening += words }
}

pub fn Message.mentions_only(self, fields: Fields) -> Bool {
  @slots.all(slot => fields.has(slot.field))
}

// Returns the messages of these rules. Each of these fields that can be read has its value put in.
pub fn filled_in(
  messages: Messages,
  names: [Text],
  fields: Fields,
  entry: Values,
  facts: Values,
) -> Messages {
  wanted = Set.of(names)
  chosen = messages.filter((name, _) => wanted.has(name))

  // A long number is slow to write, so each is written once, however many slots it's in.
  needed = Set.of(chosen.values().flat_map(message => message.slots.map(slot => slot.field)))
  shown = Map.of(needed.keys(), id => (id, shown_value(fields, id, entry, facts)))
  Map.of(chosen.keys(), name => (name, chosen[name].with_values(shown)))
}

fn shown_value(fields: Fields, id: FieldId, entry: Values, facts: Values) -> Text? {
  field = try fields.get(id)
  given = try text_of(field, entry, facts)
  match try value_of(field, given) {
    :number(number) => "{number}"
    :option(_) => given
  }
}

fn Message.with_values(self, shown: Map<FieldId, Text?>) -> Message {
  var filled = Message { opening: @opening }
  for slot in @slots {
    if shown[slot.field] is some(value) {
      filled.add_words(value + slot.after)
    } else {
      filled.slots.push(slot)
    }
  }

  filled
}

// Returns what these rules say, in the same order. A message that still lacks a value is left out.
pub fn texts_of(filled: Messages, names: [Text]) -> List<Text> {
  names.filter_map(name => {
    message = try filled.get(name)
    if message.slots.is_empty() { message.opening } else { none }
  })
}
