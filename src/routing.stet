// Which team a ticket goes to. This is plain code on plain values, with no database.
import error
import filters { Filter }
import json { Json }
import sql { Row }
import unicode

pub type Channel = mail | web
pub Channel is Json
pub Channel is Row

// An address can be 320 bytes long, and a line of a mail's header 998.
pub type Sender = Text where 1 <= it.size <= 320
pub type Subject = Text where it.char_count() <= 1000
pub type Body = Text where it.size <= 100_000

// What a ticket says, which is all that a rule can ask about.
pub data Message is Json, Row {
  channel: Channel,
  sender: Sender,
  subject: Subject,
  body: Body = "",
  priority: Int = 0,
}

fn Message.fields_as_sent(self) -> filters.Record {
  Map.of_pairs([
    ("channel", :text(@channel.name)),
    ("sender", :text(@sender)),
    ("subject", :text(@subject)),
    ("body", :text(@body)),
    ("priority", :int(@priority)),
  ])
}

// Each text also has a copy with its case folded, so that it's folded once for all of the rules.
pub fn Message.fields(self) -> filters.Record {
  var fields = @fields_as_sent()
  for name, value in @fields_as_sent() {
    if value is :text(text) { fields[folded_name(name)] = :text(unicode.fold_simple(text)) }
  }

  fields
}

fn folded_name(field: Str) -> Text { "folded {field}" }

// A filter that is true or false of every message.
pub type Condition { filter: Filter }

// Fails with 400 unless the text is a filter that can be tried on any message.
pub fn Condition.parse(text: Str) -> Condition {
  filter = filters.parse(text)
  if filter.paths() is none { fail error.bad_request("the condition is nested too deeply") }
  check_parts(filter, Message { channel: :mail, sender: "anyone", subject: "" }.fields_as_sent())
  Condition { filter: with_folded_searches(filter) }
}

// The library's searches ignore only the case of ASCII letters, so they're given folded texts.
fn with_folded_searches(filter: Filter) -> Filter {
  match filter {
    :all_of(parts) => :all_of(parts.map(with_folded_searches))
    :any_of(parts) => :any_of(parts.map(with_folded_searches))
    :none_of(parts) => :none_of(parts.map(with_folded_searches))
    :compare(left, comparison, right) if comparison is :contains | :starts_with | :like => {
      :compare(folded(left), comparison, folded(right))
    }
    else => filter
  }
}

fn folded(operand: filters.Operand) -> filters.Operand {
  match operand {
    :field(name) => :field(filters.Name { text: folded_name(name.text) })
    :value(:text(text)) => :value(:text(unicode.fold_simple(text)))
    :value(_) => operand
  }
}

// An `and` or an `or` stops at the first part that decides it, so trying the whole filter on a
// sample would miss a mistake in a later part.
fn check_parts(filter: Filter, sample: filters.Record) {
  match filter {
    :all_of(parts) | :any_of(parts) | :none_of(parts) => {
      for part in parts { check_parts(part, sample) }
    }
    :compare(left, comparison, right) => {
      if comparison == :like { check_like(left, right) }
      check_field(left, sample)
      check_field(right, sample)
      check_types(filter, sample)
    }
    :one_of(operand, values) => {
      check_field(operand, sample)
      for value in values { check_types(:one_of(operand, [value]), sample) }
    }
    :is_null(operand) => check_field(operand, sample)
    :exists(_, _) => fail unknown_field()
  }
}

// A `like` can cost its text's length times its pattern's. With a body on either side, a sender
// could make one ticket take minutes.
fn check_like(text: filters.Operand, pattern: filters.Operand) {
  if pattern is :field(_) {
    fail error.bad_request("the pattern of a like goes in quotes")
  }

  if text is :field(name) and name.text == "body" {
    fail error.bad_request("search the body with contains or starts_with, and not with like")
  }
}

fn check_field(operand: filters.Operand, sample: filters.Record) {
  if operand is :field(name) and not sample.has(name.text) { fail unknown_field() }
}

fn unknown_field() -> error.Error {
  error.bad_request(
    "a ticket's fields are channel, sender, subject, body and priority, and text goes in quotes"
  )
}

fn check_types(comparison: Filter, sample: filters.Record) {
  if comparison.matches(sample) is none {
    fail error.bad_request("priority compares with numbers, and the other fields with text")
  }
}

// Fails with 400 unless a lead may save this condition. It asks for more than `parse`, which has to
// go on accepting every rule that was ever saved.
pub fn check_new_condition(text: Str) { check_mistakes(Condition.parse(text).filter) }

fn check_mistakes(filter: Filter) {
  match filter {
    :all_of(parts) | :any_of(parts) | :none_of(parts) => {
      for part in parts { check_mistakes(part) }
    }
    :compare(operand, :equal, :value(value)) | :compare(:value(value), :equal, operand) => {
      check_channel(operand, value)
    }
    :one_of(operand, values) => for value in values { check_channel(operand, value) }

    // `parse` refuses a null anywhere but after = or !=.
    :is_null(_) => fail error.bad_request("no field is ever null")
    :compare(_, _, _) | :exists(_, _) => {}
  }
}

fn check_channel(operand: filters.Operand, value: filters.Value) {
  if operand is :field(name)
      and name.text == "channel"
      and value is :text(text)
      and Channel.from_name(text) is none {
    fail error.bad_request(`a channel is "mail" or "web"`)
  }
}

pub fn Condition.matches(self, fields: filters.Record) -> Bool {
  @filter.matches(fields) else panic("a condition that was accepted fits every message")
}

// Returns the position of the first condition that the message meets, or none for triage.
pub fn first_match(conditions: [Condition], message: Message) -> Size? {
  claim (result is none)
    == every condition in conditions { not condition.matches(message.fields()) }
  claim if result is some(at) {
    at < conditions.size
      and conditions[at].matches(message.fields())
      and every earlier in 0..at { not conditions[earlier].matches(message.fields()) }
  }

  fields = message.fields()
  conditions.find_where(condition => condition.matches(fields))
}
