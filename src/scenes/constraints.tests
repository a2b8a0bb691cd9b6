// What the database and the server make of bad rows that another program writes.
import error
import keys
import server/scenarios
import ../main { fake_keys, with_server }
import ./api {
  act, admin, card, count_cards, draft, drafts, export_and_file, load, reopened_in, reopening,
  request_draft, save_rule, summaries, write_directly,
}

with scenarios
with Keys, keys.KeyChecks = fake_keys()

// Delaware's 2024 has remitted A and claimed it back. Its 2023 and New York's 2024 have drafts.
fn refund_a_card() {
  _ = load([card("A", 500, "2024-05-01")])
  _ = export_and_file(draft(2024))
  _ = export_and_file(save_rule("2024-01-01", "true").int_at("years.0.unfiled.id"))
  _ = draft(2023)
  _ = draft(2024, "NY")
}

test "the database refuses a second remittance or refund, under any state or year" {
  with_server(() => {
    refund_a_card()
    for (state, year) in [("DE", 2024), ("DE", 2023), ("NY", 2024)] {
      expect write_directly(
        "insert into remittance values ('A', {state}, {year}, 0, 500)"
      ) fails error.Error { status: 409, .. }
      expect write_directly(
        "insert into refund values ('A', {state}, {year}, 0, -500)"
      ) fails error.Error { status: 409, .. }
    }

    expect write_directly("delete from card where number = 'A'") fails error.Error {
      status: 409,
      ..,
    }

    expect count_cards() == 1 and summaries(2024) == ["A 500 = 500", "A -500 = -500"]
  })
}

test "the database refuses a second spelling of a card, in any state" {
  with_server(() => {
    _ = load([card("12", 500)])
    (number, state) = (each("1-2", "0-012"), each("DE", "NY"))
    expect write_directly("""
      insert into card (number, state, balance_cents, is_promotional, issued_on, dormant_on, year)
      values ({number}, {state}, 500, false, '2019-03-01', '2024-03-01', 2024)
      """) fails error.Error { status: 409, .. }
  })
}

test "the database refuses to take back an export without a record" {
  with_server(() => {
    _ = act("export", draft(2024))
    expect write_directly("update report set status = 'draft'") fails error.Error {
      status: 500,
      ..,
    }

    expect drafts().is_empty()
  })
}

test "the database refuses to change or remove the record of a reopening" {
  with_server(() => {
    id = draft(2024)
    _ = act("export", id)
    _ = act("reopen", id)
    expect write_directly("update reopening set total_cents = 1") fails error.Error {
      status: 500,
      ..,
    }

    expect write_directly("delete from reopening") fails error.Error { status: 500, .. }
    expect reopened_in(2024) == "[{reopening(id, 0, "2027-03-01")}]"
  })
}

test "the database keeps a card in the year of its report" {
  with_server(() => {
    refund_a_card()
    expect write_directly("update card set year = 2023") fails error.Error { status: 409, .. }
  })
}

test "a card that's stored under the wrong year goes on no report" {
  with_server(() => {
    _ = load([card("A", 500)])
    write_directly("update card set year = 2023")
    expect request_draft(2023).status() == 500
  })
}

test "a stored year that breaks a rule can't be exported or amended" {
  with_server(() => {
    refund_a_card()
    match each(0..4) {
      0 => write_directly("update report set total_cents = 499 where total_cents = 500")
      1 => write_directly(
        "update report set reportable_cents = 499, total_cents = 499 where total_cents = 500"
      )
      2 => {
        write_directly("update refund set cents = -400")
        write_directly("update report set refund_cents = -400, total_cents = -400 where number = 1")
      }
      else => write_directly("update report set status = 'draft' where total_cents = 500")
    }

    amendment = admin().get("/reports?state=DE&year=2024").int_at("items.1.id")
    expect act("export", amendment).status() == 500
    expect load([card("B", 200, "2024-06-01")]).status() == 500 and count_cards() == 1
  })
}
