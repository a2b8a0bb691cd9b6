// Staff save each state's exemption rules. One that's replaced or withdrawn stays on record.
import error
import json { Json }
import sql { Row }
import time { Date }
import server/db { Page, Tx }
import server/http { SignedIn }
import server/owned
import server/row
import server/verbs { Verbs }
import ./access { LockedState }
import ./card { Day }
import ./condition
import ./drafting
import ./limits { first_year }
import ./year_view { YearView, view_year }

pub fn add_routes(edit router: http.Router<Text>) {
  router.query("GET /states/:state/rules", list_rules)
  router.with(limits.for_whole_years(), group => {
    group.write("PUT /states/:state/rules/:effective_on", save_rule)
    group.write("DELETE /states/:state/rules/:effective_on", withdraw_rule)
  })
}

data Rule is Row {
  id: Int,
  effective_on: Date,
  exempt_if: Text,
  saved_by: Int,
  saved_at: Moment,
  ended_by: Int?,
  ended_at: Moment?,
}

Rule is Json { writes_null = true }

data RuleFilter is http.Query { include_ended: Bool = false }

fn list_rules(
  _: SignedIn<Text>,
  edit tx: Tx,
  state: Str,
  filter: RuleFilter,
  paging: owned.Wanted<1000>,
) -> Page<Rule> {
  access.require_state(edit tx, state)
  var rows = access.rules(state)
  if not filter.include_ended { rows = rows.where("ended_at is null") }
  tx.page<Rule>(rows, "effective_on, id", paging.page())
}

type ConditionText = Text where it.size <= 2000

data NewRule is Json { exempt_if: ConditionText }

// `years` are the filing years that the change reaches, of those that have a report.
data RuleChange is Json { rule: Rule, years: List<YearView> }

// It takes any Date, so that one in the year 0 gets the same 400 as any other that's too early.
fn save_rule(caller: SignedIn<Text>, state: Str, effective_on: Date, new: NewRule) -> RuleChange {
  claim if succeeds {
    last put_rule(_, _, effective_on, new.exempt_if, _) returned _
  }

  claim before put_rule(_, _, saved_on, _, _) { saved_on.year >= 1900 }

  if effective_on.year < first_year {
    fail error.with_field(error.bad_request("can't be before {first_year}-01-01"), "effective_on")
  }

  condition.check_new(new.exempt_if) catch e { fail error.with_field(e, "exempt_if") }

  author = access.account_id(caller)
  access.change_state(
    state,
    (tx, locked) => put_rule(edit tx, locked, effective_on, new.exempt_if, author),
  )
}

// Replaces any rule that the state has with the same effective date.
fn put_rule(
  edit tx: Tx,
  locked: LockedState,
  effective_on: Date,
  exempt_if: Str,
  author: Int,
) -> RuleChange {
  claim if succeeds {
    after access.rules_to_change(changed) returned _ {
      drafting.redraft_reached(_, changed, effective_on) returned _
    }
  }

  // A rule that's saved again keeps its id and its author, so a repeat adds nothing to the record.
  unchanged = tx.one<Rule>("""
    select * from {access.rules(locked.code)}
    where effective_on = {effective_on} and ended_at is null and exempt_if = {exempt_if}
    """)
  rule = unchanged else replace_rule(edit tx, locked, effective_on, exempt_if, author)
  RuleChange { rule, years: amend(edit tx, locked, effective_on) }
}

fn replace_rule(
  edit tx: Tx,
  locked: LockedState,
  effective_on: Date,
  exempt_if: Str,
  author: Int,
) -> Rule {
  _ = end_rule(edit tx, locked, effective_on, author)
  row.required(tx.execute_one<Rule>("""
    insert into {access.rules_to_change(locked)} (state, effective_on, exempt_if, saved_by)
    values ({locked.code}, {effective_on}, {exempt_if}, {author}) returning *
    """))
}

// A stored rule may be from before `first_year`, so this date goes to Postgres unchecked. Taking a
// Day gives 404 for the year 0, which Postgres would refuse.
fn withdraw_rule(caller: SignedIn<Text>, state: Str, effective_on: Day) -> RuleChange {
  claim if succeeds { last drop_rule(_, _, effective_on, _) returned _ }

  author = access.account_id(caller)
  access.change_state(state, (tx, locked) => drop_rule(edit tx, locked, effective_on, author))
}

// The rule before it, if there is one, governs its cards again.
fn drop_rule(edit tx: Tx, locked: LockedState, effective_on: Date, author: Int) -> RuleChange {
  claim if succeeds {
    after access.rules_to_change(changed) returned _ {
      drafting.redraft_reached(_, changed, effective_on) returned _
    }
  }

  rule = error.found(end_rule(edit tx, locked, effective_on, author))
  RuleChange { rule, years: amend(edit tx, locked, effective_on) }
}

fn end_rule(edit tx: Tx, locked: LockedState, effective_on: Date, account_id: Int) -> Rule? {
  tx.execute_one<Rule>("""
    update {access.rules_to_change(locked)} set ended_by = {account_id}, ended_at = now()
    where effective_on = {effective_on} and ended_at is null returning *
    """)
}

fn amend(edit tx: Tx, locked: LockedState, effective_on: Date) -> List<YearView> {
  reached = drafting.redraft_reached(edit tx, locked, effective_on)
  reached.map(year => view_year(edit tx, locked.code, year))
}
