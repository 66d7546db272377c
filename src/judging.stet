// Picks the rule, and so the team, for a new ticket.
import server/db
import server/http
import server/slots
import ./conditions { Message }
import ./rulebook { rulebook_of }
import ./rules { PlacedRule, current_version, rules_of }
import ./team_routes

// Only `judge` makes one. `rule` is the first that matched in that version, if any did.
pub type Verdict {
  pub readonly message: Message,
  pub readonly version: Int,
  pub readonly rule: PlacedRule?,
}

// A burst is judged a few tickets at a time, since the helper threads refuse work when too much is
// waiting. Its team isn't known yet, so there's a line for each power of ten in a ticket's size,
// which keeps small tickets from waiting behind slow ones.
pub fn judge_when_free(request: http.Request, message: Message) -> Verdict {
  digits = "{message.subject.size + message.body.size}".size
  slots.run_when_free("judging {digits}", () => 4, forever, () => judge(request, message))
    else fail team_routes.too_busy()
}

fn judge(request: http.Request, message: Message) -> Verdict {
  claim if succeeds { result.message == message }
  claim if succeeds {
    last current_version returned latest and latest == result.version
  }

  claim if succeeds {
    any rules_of(_, read) returned saved {
      read == result.version and any rulebook_of(_, _) returned book {
        is_permutation(book.rules, saved) and result.rule == book.first_rule(message)
      }
    }
  }

  (version, rules) = db.snapshot(tx => {
    latest = current_version(edit tx)
    (latest, rules_of(edit tx, latest))
  })

  book = rulebook_of(request, rules)
  rule = request.compute(() => book.first_rule(message))
  prove rule == book.first_rule(message)
  Verdict { message, version, rule }
}
