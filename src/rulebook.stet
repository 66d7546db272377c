// The rules once they're parsed and ready to be tried, and the cache that keeps them so.
import server/http
import ./conditions { Condition, Message, first_match, keywords_of }
import ./keywords { Keywords }
import ./rules { PlacedRule }

fn parsed(rule: PlacedRule) -> Condition {
  Condition.parse(rule.condition) catch _ { panic("a rule is checked before it's saved") }
}

// This is for claims. `parsed` may panic, so a proof can't assume that it has a result. With an
// optional around it, a Rulebook can claim that each of its rules has `some` condition, and the
// claims of `first_rule` can't be proved without that.
fn known_condition(rule: PlacedRule) -> Condition? { parsed(rule) }

// Whether the rule matches, by its own text and not by what a Rulebook has kept. It's for claims.
fn matches(rule: PlacedRule, message: Message, keywords: Keywords) -> Bool? {
  (try known_condition(rule)).matches(message.scan(keywords))
}

// Rules that are ready to be tried, in order of position.
pub type Rulebook {
  pub readonly rules: List<PlacedRule>,
  conditions: List<Condition>,
  keywords: Keywords,
}
  claim every at in 0..@rules.size {
    every earlier in 0..at { @rules[earlier].position <= @rules[at].position }
  }
  claim @conditions.size == @rules.size
  claim every at in 0..@rules.size {
    identical(known_condition(@rules[at]), some(@conditions[at]))
  }

fn Rulebook.new(rules: [PlacedRule]) -> Rulebook {
  claim is_permutation(result.rules, rules)

  in_order = rules.sorted_by(rule => rule.position)
  conditions = in_order.map(rule => parsed(rule))
  keywords = keywords_of(conditions)
  Rulebook { rules: in_order, conditions, keywords }
}

pub fn Rulebook.first_rule(self, message: Message) -> PlacedRule? {
  claim if result is some(chosen) {
    @rules.has(chosen) and matches(chosen, message, @keywords) == some(true)
  }

  claim every rule in @rules {
    if matches(rule, message, @keywords) == some(true) {
      result is some(chosen) and chosen.position <= rule.position
    }
  }

  at = try first_match(@conditions, message.scan(@keywords))
  @rules[at]
}

// Making a Rulebook takes much longer than trying it, so the cores share the last that was made.
pub type Shelf { book: Frozen<Rulebook>? }

pub fn Shelf.new() -> Shelf { Shelf { book: none } }
fn Shelf.get(self) -> Frozen<Rulebook>? { @book }
fn Shelf.put(edit self, take book: Frozen<Rulebook>) { @book = book }

pub locked port LastRulebook = Shelf { get, put }

pub fn rulebook_of(request: http.Request, rules: [PlacedRule]) -> Frozen<Rulebook> {
  claim if succeeds { is_permutation(result.rules, rules) }

  if LastRulebook.get() is some(last) and last.rules == rules { return last }

  book = request.compute(() => Frozen.of(Rulebook.new(rules)))
  LastRulebook.put(book)
  book
}
