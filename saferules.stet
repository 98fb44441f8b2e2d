// Derives the checks that a client can run from rules that also mention private fields.
//
// These are the package's calls: the server's, then the client's, and then guidance. Their helpers
// and proofs are in the parts, and proofs/promises.stet imports the words that their claims use.

pub module

part src/client, src/guidance, proofs/promises, proofs/guidance, proofs/messages

import scan
import ./src/budget { Budget }
import ./src/choices { find_choices }
import ./src/client_messages { messages_to_send }
import ./src/derive { Derivation, derive }
import ./src/draft { Draft }
import ./src/form { Form }
import ./src/message { Messages, filled_in, texts_of }
import ./src/mistakes { find_mistakes }
import ./src/parser { parse_client, parse_rules }
import ./src/point { Fields, fields_with }
import ./src/printer { client_text }
import ./src/rule { Derived, Rule }
import ./src/shallow { depth, readable_depth }
import ./src/values { read_point }

// Each field's value, by the field's name. A number is written as in "12", "-0.25" or "1/3".
pub type Values = values.Values

// The rules' text has a mistake, at this line and column.
pub type ParseError = scan.ParseError

// One of the visitor's values can't be read. It's safe to show them this.
pub type BadEntry = values.BadEntry

// One of the server's values can't be read. This may name a private field, so only log it.
pub type BadFact = values.BadFact

// Why a value can't be read.
pub type Problem = values.Problem

// How much work a split may do on each set of linked rules, or guidance on each of its searches, in
// steps that are counted and not timed.
pub type Limit = budget.Limit

// This takes about a tenth of a second to use up, in a native build.
pub const recommended_limit: Limit = 5_000_000

// ---- The server

// The full rules, which stay on the server.
pub type Rules { fields: Fields, rules: List<Rule>, messages: Messages }

// Reads fields and rules, in the language that README.md describes.
pub fn Rules.parse(text: Str) -> Rules fails ParseError {
  (fields, rules, messages) = parse_rules(text)
  Rules { fields, rules, messages }
}

// Returns the names of the rules that an entry breaks, so an empty list accepts it. `entry` has the
// public fields, and `facts` the known and private ones. Any other value in either is ignored.
pub fn Rules.check(self, entry: Values, facts: Values) -> List<Text> fails BadEntry | BadFact {
  // The failure that's safe to show never names one of the server's fields, and each failure blames
  // whoever gave a value that can't be read.
  claim if fails BadEntry(bad) {
    any _, field in @fields {
      field.name == bad.field and field.visibility == :public and is_unreadable(field, entry)
    }
  }

  claim if fails BadFact(bad) {
    any _, field in @fields {
      field.name == bad.field and field.visibility != :public and is_unreadable(field, facts)
    }
  }

  claim fails == any _, field in @fields { value_of(field, text_of(field, entry, facts)) is none }

  // `has_given` spells out where each value is from, so a visitor can't supply one of the server's.
  claim if succeeds {
    any at: Valuation {
      at.fits(@fields)
        and has_values(at, @fields, entry, facts)
        and has_given(at, @fields, :public, entry)
        and has_given(at, @fields, :known, facts)
        and has_given(at, @fields, :private, facts)
        and breaks_exactly(@rules, result, at)
    }
  }

  at = read_point(@fields, entry, facts) catch e {
    if e.field.visibility == :public { fail e.in_entry() }
    fail e.in_facts()
  }

  @rules.filter(each => not each.condition.accepts(at)).map(each => each.name)
}

// Returns the messages of the rules that an entry breaks, in the order that the rules were written.
// A rule needn't have one, so only `check` says whether an entry is accepted.
pub fn Rules.messages(self, entry: Values, facts: Values) -> List<Text> fails BadEntry | BadFact {
  claim fails == any _, field in @fields { value_of(field, text_of(field, entry, facts)) is none }

  broken = @check(entry, facts)
  texts_of(filled_in(@messages, broken, @fields, entry, facts), broken)
}

// `client` is safe to send. `server_checks` names the original rules that an entry could still
// break after passing those, in the order that they were written.
//
// A split that was cut short by its limit isn't complete. Its client may then accept an entry that
// no private values could save, or have a rule that its others imply, and a server check may be
// needless.
pub data Split { client: ClientRules, server_checks: List<Text>, is_complete: Bool }

// Substitutes the known fields and eliminates the private ones. It reads only the known fields from
// `facts`, so it makes no difference whether the private ones are there. Without a limit, this
// can take exponential time.
pub fn Rules.split(self, facts: Values, limit: Limit? = none) -> Split fails BadFact {
  claim succeeds == @has_known_values(facts)
  claim if succeeds {
    result.client.stands_in_for(self, facts, result.server_checks, result.is_complete)
  }

  claim if succeeds and limit is none { result.is_complete }
  claim if succeeds { names_no_public_rule(result.server_checks, @rules, @fields) }

  // No rule is left for the server unless some entry and private values could still break it.
  claim if succeeds and result.is_complete {
    every name in result.server_checks {
      any each in @rules {
        each.name == name and any at: Valuation {
          at.fits(@fields)
            and has_given(at, @fields, :known, facts)
            and all_accept(result.client.derived, at)
            and not each.condition.holds(at)
        }
      }
    }
  }

  claim if succeeds { names_fairly(result.client.derived, @fields, @rules) }

  // No entry can break a rule that mentions a private field and no public one, so the client is
  // never sent its message.
  claim if succeeds {
    every each in @rules {
      if is_about_secrets(each.condition, @fields) { not result.client.messages.has(each.name) }
    }
  }

  // What's true of these rules is true of those that a client reads from their text.
  claim if succeeds {
    ClientRules.parse("{result.client}") returns received
      and received.is_equivalent_to(result.client)
  }

  known_fields = fields_with(@fields, :known)
  known = read_point(known_fields, Values(), facts) catch e { fail e.in_facts() }
  proof known_point_has_the_facts(@fields, facts, known)
  Derivation { client_rules, server_checks, is_complete } = derive(@fields, @rules, known, limit)

  names = messages_to_send(client_rules, @rules, @fields)
  messages = filled_in(@messages, names, known_fields, Values(), facts)
  client = ClientRules.checked(@fields, client_rules, messages)
  proof derived_rules_stand_in(self, facts, known, client, server_checks, is_complete)
  client.confirm_text(limit)
  Split { client, server_checks, is_complete }
}

// ---- The client

// The rules that a client can run, which are about public fields alone.
pub type ClientRules { fields: Fields, derived: List<Derived>, messages: Messages }
  // However they were made, their text is shallow enough to be read back.
  where derived.all(each => depth(each.condition) <= readable_depth)
  // They never mention a private field.
  claim every _, field in @fields { field.visibility == :public }
  claim every each in @derived { each.condition.is_about(@fields) }
  claim every _, message in @messages { message.mentions_only(@fields) }

// Send them to the client as their text, or in any format such as JSON, which writes that text.
pub ClientRules is Shown, FromText {
  fn text(self) -> Text { client_text(@fields, @derived, @messages) }

  fn read(text: Str) -> ClientRules? {
    ClientRules.parse(text) catch _ { return none }
  }
}

// Reads the text that a ClientRules prints as. Nothing marks its end, so see that it arrives whole.
pub fn ClientRules.parse(text: Str) -> ClientRules fails ParseError {
  (fields, derived, messages) = parse_client(text)
  ClientRules.checked(fields, derived, messages)
}

// One of the client's rules, such as "amount <= 5000", with the names of the original rules that it
// came from, in ASCII order, where capitals come before small letters. If an entry broke it, it has
// those of their messages that the client was sent, in the same order.
pub data ClientRule { text: Text, sources: List<Text>, messages: List<Text> = [] }

// Lists all of the client's rules, without their messages.
pub fn ClientRules.rules(self) -> List<ClientRule> {
  claim result.size == @derived.size
  claim every at, each in result { lists_sources(each, @derived[at]) }

  @derived.map(each => @describe(each))
}

// Returns the rules that an entry breaks. If there are any, the server would refuse it too.
pub fn ClientRules.check(self, entry: Values) -> List<ClientRule> fails BadEntry {
  claim fails == any _, field in @fields { is_unreadable(field, entry) }
  claim if fails BadEntry(bad) {
    any _, field in @fields { field.name == bad.field and is_unreadable(field, entry) }
  }

  claim every whole: Valuation {
    if has_values(whole, @fields, entry, entry) {
      succeeds and result.is_empty() == all_accept(@derived, whole) and every broken in result {
        any each in @derived {
          not each.condition.holds(whole) and lists_sources(broken, each)
        }
      }
    }
  }

  // No broken rule is left out.
  claim every whole: Valuation {
    if succeeds and has_values(whole, @fields, entry, entry) {
      every each in @derived {
        each.condition.holds(whole) or any broken in result { lists_sources(broken, each) }
      }
    }
  }

  at = read_point(@fields, entry, Values()) catch e { fail e.in_entry() }
  prove every whole: Valuation {
    if has_values(whole, @fields, entry, entry) {
      every each in @derived {
        each.condition.holds(whole) == each.condition.holds(values_at(at))
      }
    }
  } by {
    same_verdicts(self, entry, whole, values_at(at))
  }

  @with_messages(@broken_at(at), entry)
}

// ---- Guidance

// What a page can tell a visitor who is still filling in the form. Fields are in their declared
// order.
//
// Guidance that was cut short by its limit isn't complete. It may then offer too many choices, miss
// a dead end or a mistake, or report a rule that could be spared.
pub data Guidance {
  // These count as blank, but aren't listed as blank.
  unreadable: List<BadEntry>,
  blank: List<Text>,
  // Whether no way of filling the blanks passes the client's rules.
  is_dead_end: Bool,
  // Rules that share a blank field are linked. For each linked set that can't be met, this has
  // every rule that can't be met on its own, or else some that can't be met together, with none to
  // spare.
  mistakes: List<Mistake>,
  // For each field, blank or filled, the values with which the rules that mention it can still be
  // met, along with those that are linked to them.
  choices: Map<Text, Choices>,
  is_complete: Bool,
}

// A client rule that makes a draft a dead end, with the filled fields that it mentions. It has the
// messages of its sources, except for those that name a blank or unreadable field.
pub data Mistake { text: Text, sources: List<Text>, fields: List<Text>, messages: List<Text> = [] }

// A category's options are in their declared order. A number's ranges are in rising order, none is
// empty, and no two could be joined.
pub type Choices = options(List<Text>) | ranges(List<Range>)

// A single value is a range with both ends included.
pub data Range { low: End, high: End }

// An end is exact, and written as an entry can give it, as in "975.5" or "10/3".
pub type End = included(Text) | excluded(Text) | absent

// Guides a draft, which is an entry with any of its fields filled in. A field is blank if it's
// missing, empty or only spaces, unless that text is one of its options. Without a limit, this can
// take exponential time.
pub fn ClientRules.guide(self, given: Values, limit: Limit? = none) -> Guidance {
  // Whatever the limit, no entry that passes is ruled out for a draft that's made from its values.
  claim every entry: Values {
    every whole: Valuation {
      if @leads_to(given, entry, whole) { result.leaves_open(entry) }
    }
  }

  claim if result.is_dead_end {
    not @can_finish(given)
  } else {
    not result.is_complete or @can_finish(given)
  }

  // After taking any one choice, the draft can still be finished.
  claim if result.is_complete and not result.is_dead_end {
    every name, choices in result.choices { @can_take_any(given, name, choices) }
  }

  claim every _, field in @fields { result.choices.has(field.name) }
  claim if limit is none { result.is_complete }

  draft = Draft.read(@fields, given)
  form = Form.new(@fields, draft, @derived.map(each => each.condition))
  var for_mistakes = Budget(limit), for_choices = Budget(limit)
  blamed = find_mistakes(form, edit for_mistakes)
  allowed = find_choices(form, edit for_choices)
  proof form_stands_in(self, given, form)
  choices = @offer(given, form, allowed)
  Guidance {
    unreadable: draft.unreadable_fields(@fields, given),
    blank: draft.blank_fields(@fields, given),
    is_dead_end: not blamed.is_empty(),
    mistakes: @mistakes(blamed, form, given),
    choices,
    is_complete: not for_mistakes.is_spent() and not for_choices.is_spent(),
  }
}
