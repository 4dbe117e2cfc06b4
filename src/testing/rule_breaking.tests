// Runs the rules and the invariants on an edit that a test makes by hand. The mutations never break
// one, so nothing else would notice if a rule were weakened or removed.
import server/saved_state
import ../roles { Role }
import ../state { State }

pub fn at(time: Duration) -> Moment { Moment.epoch() + time }

// Returns the name of the first rule that the edit breaks, or "" if it's allowed.
pub fn broken_from(
  before: State,
  user_id: Str,
  time: Duration,
  role: Role = :admin,
  make_edit: fn(edit State),
) -> Text {
  var after = copy before, tx = saved_state.fake_tx(user_id, at(time), role.rank())
  make_edit(edit after)
  saved_state.run_rules(before, after, edit tx)
  if tx.broken_rule is some(rule) { "{rule.text()}" } else { "" }
}
