// The stored list of routing rules, and the routes by which leads read and edit it. It's replaced
// as a whole, and every version is kept.
import error
import json { Json }
import sql { Row }
import server/db { Tx }
import server/http
import server/row
import server/verbs { Verbs }
import ./access { Identity, Lead }
import ./conditions
import ./names { Name }

pub fn add_routes(edit router: http.Router<Identity>) {
  router.query("GET /rules", show_current)
  router.query("GET /rules/:version", show_version)
  router.with(
    http.Options { max_body: 3 << 20 },
    group => group.change("PUT /rules", replace_rules),
  )
}

type ConditionText = Text where it.char_count() <= 1000

// A rule as a lead sends it. The list's order decides its place, and `position` only has to agree.
data Rule is Json { position: Int? = none, name: Name, condition: ConditionText, team_id: Int }

// A rule's position counts from 1.
pub data PlacedRule is Json, Row { position: Int, name: Text, condition: Text, team_id: Int }

data Saving is Row { saved_by: Int, saved_at: Moment }
data RuleList is Json { version: Int, saved_by: Int, saved_at: Moment, rules: List<PlacedRule> }

pub fn current_version(edit tx: Tx) -> Int {
  row.required(
    tx.one<Int>("select version from {access.rule_lists()} order by version desc limit 1")
  )
}

pub fn rules_of(edit tx: Tx, version: Int) -> List<PlacedRule> {
  tx.all<PlacedRule>("select * from {access.rules()} where version = {version} order by position")
}

fn show_current(lead: Lead, edit tx: Tx) -> RuleList {
  version = current_version(edit tx)
  show_version(lead, edit tx, version)
}

fn show_version(_: Lead, edit tx: Tx, version: Int) -> RuleList {
  saving =
    error.found(tx.one<Saving>("select * from {access.rule_lists()} where version = {version}"))
  RuleList {
    version,
    saved_by: saving.saved_by,
    saved_at: saving.saved_at,
    rules: rules_of(edit tx, version),
  }
}

type Rules = List<Rule> where it.size <= 200

// `version` is the one that the lead began from, so that they can't undo an edit they haven't seen.
// `saved_by` and `saved_at` are ignored, and are here so that a RuleList can be sent back.
data Replacement is Json {
  version: Int,
  saved_by: json.RawJson? = none,
  saved_at: json.RawJson? = none,
  rules: Rules,
}

data Saved is Json { version: Int }
data RuleRow is Row { version: Int, rule: PlacedRule }

fn replace_rules(lead: Lead, edit tx: Tx, new: Replacement) -> Saved {
  check_positions(new.rules)
  check_rules(lead, edit tx, new.rules)
  if new.version != current_version(edit tx) { fail stale_version() }

  // If two leads save at once, the primary key lets only one have the next version.
  version = tx.execute_one<Int>("""
    insert into {access.rule_lists_to_write(lead)} (version, saved_by)
    values ({new.version + 1}, {access.account_id(lead)})
    on conflict (version) do nothing returning version
    """)
    else fail stale_version()

  rows =
    List.filled_by(new.rules.size, at => RuleRow { version, rule: new.rules[at].placed(at + 1) })
  _ = tx.insert_all(access.rules_to_write(lead), rows)
  Saved { version }
}

fn Rule.placed(self, position: Int) -> PlacedRule {
  PlacedRule { position, name: @name, condition: @condition, team_id: @team_id }
}

fn stale_version() -> error.Error {
  error.conflict("that isn't the current version of the rules", code: "stale_version")
}

// If the positions don't rise along the list, the lead could have meant either order.
fn check_positions(rules: [Rule]) {
  var previous: Int? = none
  for at, rule in rules {
    position = rule.position else continue
    if previous is some(earlier) and position <= earlier {
      mistake = error.bad_request("positions have to rise along the list, or be left out")
      fail error.with_field(mistake, "rules[{at}].position")
    }

    previous = position
  }
}

fn check_rules(lead: Lead, edit tx: Tx, rules: [Rule]) {
  named = rules.map(rule => rule.team_id)
  known = tx.all<Int>("select id from {access.teams(lead)} where id = any({named})")
  for at, rule in rules {
    conditions.check_new_condition(rule.condition) catch e {
      fail error.with_field(e, "rules[{at}].condition")
    }

    if not known.has(rule.team_id) {
      fail error.with_field(error.bad_request("there's no such team"), "rules[{at}].team_id")
    }
  }
}
