// Staff save each state's exemption rules. One that's replaced or withdrawn stays on record.
import error
import json { Json }
import sql { Row }
import time { Date }
import server/db { Page, Tx }
import server/http { SignedIn }
import server/owned
import server/row
import server/verbs { Verbs }
import ./access { LockedState }
import ./card { Day }
import ./condition
import ./drafting
import ./reports { YearView }

pub fn add_routes(edit router: http.Router<Text>) {
  router.query("GET /states/:state/rules", list_rules)
  router.with(drafting.route_limits(), group => {
    group.change("PUT /states/:state/rules/:effective_on", save_rule)
    group.change("DELETE /states/:state/rules/:effective_on", withdraw_rule)
  })
}

data Rule is Row {
  id: Int,
  effective_on: Date,
  exempt_if: Text,
  saved_by: Int,
  saved_at: Moment,
  ended_by: Int?,
  ended_at: Moment?,
}

Rule is Json { writes_null = true }

data RuleFilter is http.Query { include_ended: Bool = false }

fn list_rules(
  _: SignedIn<Text>,
  edit tx: Tx,
  state: Str,
  filter: RuleFilter,
  paging: owned.Wanted<1000>,
) -> Page<Rule> {
  access.require_state(edit tx, state)
  var rows = access.rules(state)
  if not filter.include_ended { rows = rows.where("ended_at is null") }
  tx.page<Rule>(rows, "effective_on, id", paging.page())
}

type ConditionText = Text where it.size <= 2000

data NewRule is Json { exempt_if: ConditionText }

// `years` are the filing years that the change reaches, of those that have a report.
data RuleChange is Json { rule: Rule, years: List<YearView> }

// Replaces any rule that the state has with the same effective date.
fn save_rule(
  caller: SignedIn<Text>,
  edit tx: Tx,
  state: Str,
  effective_on: Day,
  new: NewRule,
) -> RuleChange {
  claim if succeeds {
    after access.rules_to_change(changed) returned _ {
      drafting.redraft_reached(_, changed, effective_on) returned _
    }
  }

  _ = condition.parse(new.exempt_if) catch e { fail error.with_field(e, "exempt_if") }

  locked = access.lock_state(edit tx, state)
  unchanged = tx.one<Rule>("""
    select * from {access.rules(state)}
    where effective_on = {effective_on} and ended_at is null and exempt_if = {new.exempt_if}
    """)
  if unchanged is some(rule) {
    return RuleChange { rule, years: amend(edit tx, locked, effective_on) }
  }

  author = access.account_id(caller)
  _ = end_rule(edit tx, locked, effective_on, author)
  rule = row.required(tx.execute_one<Rule>("""
    insert into {access.rules_to_change(locked)} (state, effective_on, exempt_if, saved_by)
    values ({state}, {effective_on}, {new.exempt_if}, {author}) returning *
    """))

  RuleChange { rule, years: amend(edit tx, locked, effective_on) }
}

// The rule before it, if there is one, governs its cards again.
fn withdraw_rule(caller: SignedIn<Text>, edit tx: Tx, state: Str, effective_on: Day) -> RuleChange {
  claim if succeeds {
    after access.rules_to_change(changed) returned _ {
      drafting.redraft_reached(_, changed, effective_on) returned _
    }
  }

  locked = access.lock_state(edit tx, state)
  rule = error.found(end_rule(edit tx, locked, effective_on, access.account_id(caller)))
  RuleChange { rule, years: amend(edit tx, locked, effective_on) }
}

fn end_rule(edit tx: Tx, locked: LockedState, effective_on: Date, account_id: Int) -> Rule? {
  tx.execute_one<Rule>("""
    update {access.rules_to_change(locked)} set ended_by = {account_id}, ended_at = now()
    where effective_on = {effective_on} and ended_at is null returning *
    """)
}

fn amend(edit tx: Tx, locked: LockedState, effective_on: Date) -> List<YearView> {
  reached = drafting.redraft_reached(edit tx, locked, effective_on)
  reached.map(year => reports.view_year(edit tx, locked.code, year))
}
