// What a ticket says, and the conditions that a rule can put on that. This is plain code on plain
// values, with no database.
import error
import filters { Filter }
import json { Json }
import sql { Row }
import unicode
import ./keywords { Found, Keywords }

pub type Channel = mail | web
pub Channel is Json
pub Channel is Row

// An address can be 320 bytes long, and a line of a mail's header 998.
pub type Sender = Text where 1 <= it.size <= 320
pub type Subject = Text where it.char_count() <= 1000
pub type Body = Text where it.size <= 100_000

// What a ticket says, which is all that a rule can ask about.
pub data Message is Json, Row {
  channel: Channel,
  sender: Sender,
  subject: Subject,
  body: Body = "",
  priority: Int = 0,
}

fn Message.fields_as_sent(self) -> filters.Record {
  Map.of_pairs([
    ("channel", :text(@channel.name)),
    ("sender", :text(@sender)),
    ("subject", :text(@subject)),
    ("body", :text(@body)),
    ("priority", :int(@priority)),
  ])
}

fn folded_name(field: Str) -> Text { "folded {field}" }

// A filter that is true or false of every message.
pub type Condition { filter: Filter }

// Fails with 400 unless the text is a filter that can be tried on any message.
pub fn Condition.parse(text: Str) -> Condition {
  filter = filters.parse(text)
  if filter.paths() is none { fail error.bad_request("the condition is nested too deeply") }
  sample = Message { channel: :mail, sender: "anyone", subject: "" }
  check_for_every_rule(filter, sample.fields_as_sent())
  Condition { filter: with_folded_searches(filter) }
}

// The library's searches ignore only the case of ASCII letters, so they're given folded texts.
fn with_folded_searches(filter: Filter) -> Filter {
  match filter {
    :all_of(parts) => :all_of(parts.map(with_folded_searches))
    :any_of(parts) => :any_of(parts.map(with_folded_searches))
    :none_of(parts) => :none_of(parts.map(with_folded_searches))
    :compare(left, comparison, right) if comparison is :contains | :starts_with | :like => {
      :compare(folded(left), comparison, folded(right))
    }
    else => filter
  }
}

fn folded(operand: filters.Operand) -> filters.Operand {
  match operand {
    :field(name) => :field(filters.Name { text: folded_name(name.text) })
    :value(:text(text)) => :value(:text(unicode.fold_simple(text)))
    :value(_) => operand
  }
}

// Saved rules have to pass this too, so put any new refusal in `check_for_new_rule`.
//
// An `and` or an `or` stops at the first part that decides it, so trying the whole filter on a
// sample would miss a mistake in a later part.
fn check_for_every_rule(filter: Filter, sample: filters.Record) {
  match filter {
    :all_of(parts) | :any_of(parts) | :none_of(parts) => {
      for part in parts { check_for_every_rule(part, sample) }
    }
    :compare(left, comparison, right) => {
      if comparison == :like { check_like(left, right) }
      check_field(left, sample)
      check_field(right, sample)
      check_types(filter, sample)
    }
    :one_of(operand, values) => {
      check_field(operand, sample)
      for value in values { check_types(:one_of(operand, [value]), sample) }
    }
    :is_null(operand) => check_field(operand, sample)
    :exists(_, _) => fail unknown_field()
  }
}

// A `like` can cost its text's length times its pattern's. With a body on either side, a sender
// could make one ticket take minutes.
fn check_like(text: filters.Operand, pattern: filters.Operand) {
  if pattern is :field(_) {
    fail error.bad_request("the pattern of a like goes in quotes")
  }

  if text is :field(name) and name.text == "body" {
    fail error.bad_request("search the body with contains or starts_with, and not with like")
  }
}

fn check_field(operand: filters.Operand, sample: filters.Record) {
  if operand is :field(name) and not sample.has(name.text) { fail unknown_field() }
}

fn unknown_field() -> error.Error {
  error.bad_request(
    "a ticket's fields are channel, sender, subject, body and priority, and text goes in quotes"
  )
}

fn check_types(comparison: Filter, sample: filters.Record) {
  if comparison.matches(sample) is none {
    fail error.bad_request("priority compares with numbers, and the other fields with text")
  }
}

// Fails with 400 unless a lead may save this condition. It asks for more than `parse`, which has to
// go on accepting every rule that was ever saved.
pub fn check_new_condition(text: Str) { check_for_new_rule(Condition.parse(text).filter) }

fn check_for_new_rule(filter: Filter) {
  match filter {
    :all_of(parts) | :any_of(parts) | :none_of(parts) => {
      for part in parts { check_for_new_rule(part) }
    }
    :compare(operand, :equal, :value(value)) | :compare(:value(value), :equal, operand) => {
      check_channel(operand, value)
    }
    :one_of(operand, values) => for value in values { check_channel(operand, value) }

    // `parse` refuses a null anywhere but after = or !=.
    :is_null(_) => fail error.bad_request("no field is ever null")
    :compare(_, _, _) | :exists(_, _) => {}
  }
}

fn check_channel(operand: filters.Operand, value: filters.Value) {
  if operand is :field(name)
      and name.text == "channel"
      and value is :text(text)
      and Channel.from_name(text) is none {
    fail error.bad_request(`a channel is "mail" or "web"`)
  }
}

// The texts that the conditions look for with `contains`.
pub fn keywords_of(conditions: [Condition]) -> Keywords {
  Keywords.new(conditions.flat_map(condition => words_in(condition.filter)))
}

fn words_in(filter: Filter) -> List<Text> {
  match filter {
    :all_of(parts) | :any_of(parts) | :none_of(parts) => parts.flat_map(words_in)
    :compare(:field(_), :contains, :value(:text(word))) => [word]
    else => []
  }
}

// A message that's ready for any number of conditions. Each text also has a copy with its case
// folded, and `found` has the keywords in that, so it's read once for all of the rules.
pub type Scanned { fields: filters.Record, found: Map<Text, Found> }

// The keywords make matching quicker, and don't change its answers.
pub fn Message.scan(self, keywords: Keywords) -> Scanned {
  var fields = @fields_as_sent(), found = Map<Text, Found>()
  for name, value in @fields_as_sent() {
    :text(text) = value else continue
    folded_text = unicode.fold_simple(text)
    found[folded_name(name)] = keywords.find_in(folded_text)
    fields[folded_name(name)] = :text(folded_text)
  }

  Scanned { fields, found }
}

pub fn Condition.matches(self, message: Scanned) -> Bool { message.passes(@filter) }

fn Scanned.passes(self, filter: Filter) -> Bool {
  match filter {
    :all_of(parts) => parts.all(part => @passes(part))
    :any_of(parts) => parts.any(part => @passes(part))
    :none_of(parts) => not parts.any(part => @passes(part))
    :compare(:field(name), :contains, :value(:text(word)))
      if @found[name.text].has(word) is some(is_found) => is_found

    // The library would read all of the field, to ignore a case that has already been folded.
    :compare(:field(name), :starts_with, :value(:text(start)))
      if @fields[name.text] is :text(text) => text.starts_with(start)
    else => filter.matches(@fields) else panic("a condition that was accepted fits every message")
  }
}

// Returns the position of the first condition that the message meets, if it meets any.
pub fn first_match(conditions: [Condition], message: Scanned) -> Size? {
  claim (result is none) == every condition in conditions { not condition.matches(message) }
  claim if result is some(at) {
    at < conditions.size
      and conditions[at].matches(message)
      and every earlier in 0..at { not conditions[earlier].matches(message) }
  }

  conditions.find_where(condition => condition.matches(message))
}
