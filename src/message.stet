// What a rule tells the visitor, and how the fields' values are put into it.

part proofs/message

import ./point { Field, FieldId, Fields }
import ./values { Values, text_of, value_of }

// "{fee} is due" is an empty opening, and then a slot for the fee with " is due" after it. The
// words are as they're shown, so a brace or a quote in them means nothing more.
pub data Message { opening: Text = "", slots: List<Slot> = [] }
pub data Slot { field: FieldId, after: Text = "" }

// By the rule's name. They're kept apart from the rules, so nothing that decides on an entry sees
// them.
pub type Messages = Map<Text, Message>

pub fn Message.add_words(edit self, words: Str) {
  if edit @slots.last() is some(slot) { slot.after += words } else { @opening += words }
}

pub fn Message.mentions_only(self, fields: Fields) -> Bool {
  @slots.all(slot => fields.has(slot.field))
}

// Returns the messages of these rules. Each of these fields that can be read has its value put in.
pub fn filled_in(
  messages: Messages,
  names: [Text],
  fields: Fields,
  entry: Values,
  facts: Values,
) -> Messages {
  claim every name, _ in result { names.has(name) }

  chosen = choose(messages, Set.of(names).keys())
  fill_each(chosen, look_up(fields, named_fields(chosen), entry, facts))
}

// This and `look_up` use `map`, since the prover can compare two of those, but not two
// `filter_map`s.
fn choose(messages: Messages, names: [Text]) -> List<(Text, Message)> {
  found(names.map(name => (name, messages.get(name))))
}

fn found(looked_up: [(Text, Message?)]) -> List<(Text, Message)> {
  looked_up.filter_map(((name, message)) => (name, try message))
}

fn named_fields(chosen: [(Text, Message)]) -> List<FieldId> {
  Set.of(chosen.flat_map(((_, message)) => message.slots.map(slot => slot.field))).keys()
}

data Given { id: FieldId, field: Field, text: Text }

fn look_up(fields: Fields, ids: [FieldId], entry: Values, facts: Values) -> List<Given?> {
  ids.map(id => given_for(fields, id, entry, facts))
}

// The parser refuses a message that names a private field. This never reads one either, so keeping
// them secret doesn't rest on the parser, which isn't proved.
fn given_for(fields: Fields, id: FieldId, entry: Values, facts: Values) -> Given? {
  field = try fields.get(id)
  if field.visibility == :private { return none }
  Given { id, field, text: try text_of(field, entry, facts) }
}

// Writes the value for a visitor, unless it can't be read.
fn Given.shown(self) -> Text? {
  match try value_of(@field, @text) {
    :number(number) => "{number}"
    :option(_) => @text
  }
}

fn fill_each(chosen: [(Text, Message)], given: [Given?]) -> Messages {
  // A long number is slow to write, so each is written once, however many slots it's in.
  shown = Map.of_pairs(given.filter_map(each => (try each?.id, try each?.shown())))
  Map.of(chosen, ((name, message)) => (name, message.with_values(shown)))
}

fn Message.with_values(self, shown: Map<FieldId, Text>) -> Message {
  var filled = Message { opening: @opening }
  for slot in @slots {
    if shown.get(slot.field) is some(value) {
      filled.add_words(value + slot.after)
    } else {
      filled.slots.push(slot)
    }
  }

  filled
}

// Returns what these rules say, in the same order. A message that still lacks a value is left out.
pub fn texts_of(filled: Messages, names: [Text]) -> List<Text> {
  names.filter_map(name => {
    message = try filled.get(name)
    if message.slots.is_empty() { message.opening } else { none }
  })
}
