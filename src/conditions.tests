import random

fn mail(subject: Subject, priority: Int = 0) -> Message {
  Message { channel: :mail, sender: "kim@example.com", subject, body: "Order 17", priority }
}

fn route(conditions: [Str], message: Message) -> Size? {
  parsed = conditions.map(text => Condition.parse(text))
  first_match(parsed, message.scan(keywords_of(parsed)))
}

test "the first rule that matches wins" {
  rules = [
    `priority >= 3 and subject contains "refund"`,
    `subject contains "refund"`,
    "priority > 4",
  ]
  expect route(rules, mail("My REFUND, please", 3)) == some(0)
  expect route(rules, mail("refund", 5)) == some(0)
  expect route(rules, mail("refund", 2)) == some(1)
  expect route(rules, mail("hello", 5)) == some(2)
  expect route(rules, mail("", 4)) is none
  expect route([], mail("refund")) is none
}

test "a rule reads each field by its name" {
  message = mail("Hello", -7)
  for condition in [
    `channel = "mail"`,
    `sender like "%@example.com"`,
    `subject = "Hello"`,
    `body starts_with "order"`,
    "priority in (1, -7)",
  ] {
    expect route(["not ({condition})", condition], message) == some(1)
  }

  expect route([`channel = "mail"`, `channel = "web"`], Message { ..message, channel: :web })
    == some(1)
}

test "a mistake is refused, even in a part that most tickets wouldn't reach" {
  mistake = each(
    "",
    "priority >=",
    "urgency > 3",
    "subject contains refund",
    "subject > 3",
    "priority contains 3",
    `priority in (0, "high")`,
    "subject",
    `body like "%refund%"`,
    `body not like "%refund%"`,
    "subject like body",
    "colour = null",
    `customer.plan = "gold"`,
    "^priority = 1",
    "`folded subject` = \"help\"",
  )

  expect Condition.parse(each("", "true or ", "false and ") + mistake) fails error.Error {
    status: 400,
    ..,
  }
}

test "a condition that is nested too deeply is refused" {
  text = "not (".repeat(400) + "priority = 1" + ")".repeat(400)
  expect Condition.parse(text) fails error.Error { status: 400, .. }
}

const operands: [Str] = [
  "channel",
  "subject",
  "priority",
  "3",
  "2.5",
  "99999999999999999999",
  `"a%"`,
  "true",
  "null",
  "2027-01-07",
]

const operators: [Str] = ["=", "!=", "<", ">=", "contains", "starts_with", "like", "in"]

test "a condition that is accepted has an answer for any message" (message: Message) {
  for left in operands {
    for operator in operators {
      for right in operands {
        other = if operator == "in" { "(3, {right})" } else { "{right}" }
        condition = Condition.parse("{left} {operator} {other}") catch _ { continue }
        keywords = keywords_of([condition])
        scanned = message.scan(keywords)
        expect condition.filter.matches(scanned.fields) == some(condition.matches(scanned))
      }
    }
  }
}

// Each row is one letter in all of its cases, some of which differ in their size in bytes.
const letters: [[Str]] = [
  ["k", "K", "\u{212A}"],
  ["s", "S", "ſ"],
  ["ß", "ẞ"],
  ["u", "U"],
  ["ü", "Ü"],
  ["i", "I"],
  ["ı"],
  ["İ"],
  ["в", "В"],
  ["σ", "Σ", "ς"],
  ["ⱥ", "Ⱥ"],
  ["𐐨", "𐐀"],
]

// Returns whether the comparison is true when its sides are fields, quoted texts or one of each.
fn holds(left: Str, operator: Str, right: Str) -> Bool {
  message = Message { channel: :mail, sender: left, subject: left, body: right }
  plain = route(["\"{left}\" {operator} \"{right}\""], message) is not none
  for first in ["sender", "subject", "\"{left}\""] {
    for second in ["body", "\"{right}\""] {
      if operator == "like" and second == "body" { continue }
      comparison = "{first} {operator} {second}"
      rules = ["not (true and {comparison})", "false or {comparison}"]
      expect route(rules, message) == some(if plain { 1 } else { 0 })
    }
  }

  plain
}

test "a search takes a letter in any of its cases, and the other comparisons are exact" {
  for row, spellings in letters {
    for other_row, others in letters {
      for one in spellings {
        for other in others {
          expect holds("<{one}>", "contains", other) == (row == other_row)
          expect holds("{one}>", "starts_with", other) == (row == other_row)
          expect holds("{other}{one}>", "like", "_{other}%") == (row == other_row)
          expect holds(one, "=", other) == (one == other)
          expect holds(one, "<", other) == (one < other)
          expect (route(["subject in (\"{other}\")"], mail(one)) is not none) == (one == other)
        }
      }
    }
  }

  expect not holds("Straße", "contains", "ss") and not holds("STRASSE", "contains", "ß")
}

// There are so few letters that the texts often overlap, nest and repeat.
fn any_text(edit rng: random.Rng, most: Int) -> Text {
  var text = ""
  for _ in 0..rng.below(most + 1) { text.add(rng.choice(["a", "A", "b", "é", "É"]) else "") }
  text
}

fn any_condition(edit rng: random.Rng, depth: Int) -> Text {
  if depth > 0 and rng.below(3) > 0 {
    (left, right) = (any_condition(edit rng, depth - 1), any_condition(edit rng, depth - 1))
    return "{if rng.below(3) == 0 { "not " } else { "" }}({left} {["and", "or"][rng.below(2)]} {right})"
  }

  field = ["channel", "sender", "subject", "body"][rng.below(4)]
  operator = ["contains", "contains", "not contains", "starts_with", "=", "<"][rng.below(6)]
  "{field} {operator} '{any_text(edit rng, 4)}'"
}

test "a condition gives the library's answer, whichever keywords were looked for" (seed: Int) {
  var rng = random.new(seed), conditions = List<Condition>()
  for _ in 0..20 { conditions.push(Condition.parse(any_condition(edit rng, 3))) }
  message = Message {
    channel: :mail,
    sender: "b" + any_text(edit rng, 5),
    subject: any_text(edit rng, 10),
    body: any_text(edit rng, 40),
  }

  for known in [0, 5, 20] {
    keywords = keywords_of(conditions[..known])
    scanned = message.scan(keywords)
    for condition in conditions {
      expect some(condition.matches(scanned)) == condition.filter.matches(scanned.fields)
    }
  }
}
