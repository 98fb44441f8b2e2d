// What a rule tells the visitor, and how the fields' values are put into it.

part proofs/message

import ./point { Field, FieldId, Fields }
import ./values { Values, text_of, value_of }

// "{fee} is due" is an empty opening, and then a slot for the fee with " is due" after it. The
// words are as they're shown, so a brace or a quote in them means nothing more.
pub data Message { opening: Text = "", slots: List<Slot> = [] }
pub data Slot { field: FieldId, after: Text = "" }

// By the rule's name. They're kept apart from the rules, so nothing that decides on an entry sees
// them.
pub type Messages = Map<Text, Message>

pub fn Message.add_words(edit self, words: Str) {
  if edit @slots.last() is some(slot) { slot.after += words } else { @opening += words }
}

pub fn Message.mentions_only(self, fields: Fields) -> Bool {
  @slots.all(slot => fields.has(slot.field))
}

// Returns the messages of these rules. Each of these fields that can be read has its value put in.
pub fn filled_in(
  messages: Messages,
  names: [Text],
  fields: Fields,
  entry: Values,
  facts: Values,
) -> Messages {
  claim every name, _ in result { names.has(name) }

  chosen = messages_named(messages, Set.of(names).keys())
  given = slot_values(fields, slot_fields(chosen), entry, facts)
  with_slots_filled(chosen, given)
}

// Returns the message of each of these rules that has one.
//
// One `filter_map` would do, but proofs/message.stet has to compare two calls, and the prover can
// only see that two `map`s give the same. So this looks them all up, and then drops the missing
// ones.
fn messages_named(messages: Messages, names: [Text]) -> List<(Text, Message)> {
  without_missing(names.map(name => (name, messages.get(name))))
}

fn without_missing(looked_up: [(Text, Message?)]) -> List<(Text, Message)> {
  looked_up.filter_map(((name, message)) => (name, try message))
}

fn slot_fields(chosen: [(Text, Message)]) -> List<FieldId> {
  Set.of(chosen.flat_map(((_, message)) => message.slots.map(slot => slot.field))).keys()
}

// A field's value as the caller gave it, which may not be readable.
data SlotValue { id: FieldId, field: Field, text: Text }

// This keeps a none for each field that has no value, for the same reason as in `messages_named`.
fn slot_values(fields: Fields, ids: [FieldId], entry: Values, facts: Values) -> List<SlotValue?> {
  ids.map(id => slot_value(fields, id, entry, facts))
}

// The parser refuses a message that names a private field. This never reads one either, so keeping
// them secret doesn't rest on the parser, which isn't proved.
fn slot_value(fields: Fields, id: FieldId, entry: Values, facts: Values) -> SlotValue? {
  field = try fields.get(id)
  if field.visibility == :private { return none }
  SlotValue { id, field, text: try text_of(field, entry, facts) }
}

// Writes the value for a visitor, unless it can't be read.
fn SlotValue.shown(self) -> Text? {
  match try value_of(@field, @text) {
    :number(number) => "{number}"
    :option(_) => @text
  }
}

fn with_slots_filled(chosen: [(Text, Message)], given: [SlotValue?]) -> Messages {
  // A long number is slow to write, so each is written once, however many slots it's in.
  shown = Map.of_pairs(given.filter_map(each => (try each?.id, try each?.shown())))
  Map.of(chosen, ((name, message)) => (name, message.with_values(shown)))
}

fn Message.with_values(self, shown: Map<FieldId, Text>) -> Message {
  var filled = Message { opening: @opening }
  for slot in @slots {
    if shown.get(slot.field) is some(value) {
      filled.add_words(value + slot.after)
    } else {
      filled.slots.push(slot)
    }
  }

  filled
}

// Returns what these rules say, in the same order. A message that still lacks a value is left out.
pub fn texts_of(filled: Messages, names: [Text]) -> List<Text> {
  names.filter_map(name => {
    message = try filled.get(name)
    if message.slots.is_empty() { message.opening } else { none }
  })
}
