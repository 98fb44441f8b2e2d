// Reads a message, such as "Say ""{name}"", and {{not}} this".

part of parser

const message_marks = ascii_set(`"{}`)

fn Parser.message(edit self) -> Message {
  start = @token_start()
  if not @input.eat(`"`) { fail @input.error("expected a message in quotes") }

  var message = Message {}
  loop {
    message.add_words(@input.eat_until_one_of(message_marks))
    if @input.is_at_end() { fail @input.error_at(start, "this quote isn't closed") }
    if @doubled_mark() is some(mark) {
      message.add_words(mark)
    } else if @input.eat(`"`) {
      return message
    } else {
      message.slots.push(@slot())
    }
  }
}

// Two quotes, or two of the same brace, stand for one.
fn Parser.doubled_mark(edit self) -> Text? {
  for mark in [`"`, `{`, `}`] {
    if @input.eat(mark + mark) { return mark }
  }

  none
}

fn Parser.slot(edit self) -> Slot {
  start = @input.offset()
  name = if @input.eat(`{`) { @input.eat_while(word_bytes) } else { "" }
  if name.is_empty() or not @input.eat(`}`) {
    fail @input.error_at(start, "a brace has to be doubled, or be around a field's name")
  }

  field = @field_ids.get(name)
    else fail @input.error_at(start + 1, "{name} isn't a field that's declared above")
  if @fields[field].visibility == :private {
    fail @input.error_at(start + 1, "{name} is private, so a message can't show it")
  }

  Slot { field }
}
