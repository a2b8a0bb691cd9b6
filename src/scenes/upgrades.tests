// Opening a database that an earlier release left, with rows that would now be refused.
import keys
import sql
import server/scenarios
import ../main { fake_keys, with_old_rows }
import ./api {
  act, admin, card, card_numbers, correct, count_cards, days_of_year, draft, drafts, drafts_in,
  export_and_file, is_bad_field, is_out_of_date, is_refused_for, listed_cards, listed_years, load,
  reopened_in, reopening, request_draft, save_rule, save_year_end, set_year_end, summaries, summary,
  write_directly, year_ends_of,
}

with scenarios
with Keys, keys.KeyChecks = fake_keys()

// Delaware has filed two spellings of one card. A second card is in two states, and on no report.
const old_spellings: Sql = """
  insert into card (number, state, balance_cents, is_promotional, issued_on, dormant_on) values
    ('0012', 'DE', 500, false, '2019-03-01', '2024-03-01'),
    ('12', 'DE', 600, false, '2019-03-01', '2024-03-01'),
    ('7-7', 'NY', 100, false, '2019-03-01', '2024-03-01'),
    ('77', 'TX', 100, false, '2019-03-01', '2024-03-01');
  insert into report (state, year, number, status, reportable_cents, refund_cents, total_cents)
    values ('DE', 2024, 0, 'filed', 1100, 0, 1100);
  insert into remittance values ('0012', 'DE', 2024, 0, 500), ('12', 'DE', 2024, 0, 600)
  """

test "two spellings that were already stored both stay, and gain no third" {
  with_old_rows(:before_spellings, old_spellings, () => {
    again = [card("0012", 500), card("12", 600), card("1-2", each(500, 600))]
    expect load(again).body == `{"added":0,"already_loaded":3}`
    for differs in [card("12", 500), card("1-2", 700)] {
      expect load([differs]).text_at("code") == "card_differs"
    }

    expect card_numbers() == ["0012", "12"]
    _ = save_rule("2024-01-01", "balance_cents > 500")
    expect summaries(2024) == ["0012 500, 12 600 = 1100", "12 -600 = -600"]
  })
}

test "when one of two old spellings is removed, the other still stands for the card" {
  with_old_rows(:before_spellings, old_spellings, () => {
    (removed, kept) = each(("NY/cards/7-7", "TX"), ("TX/cards/77", "NY"))
    expect admin().delete("/states/{removed}").status() == 204
    expect load([card("077", 100)]).text_at("code") == "card_differs"
    expect load([card("077", 100)], kept).int_at("already_loaded") == 1
    expect count_cards(kept) == 1
  })
}

test "correcting one of two old spellings leaves the other as it is" {
  with_old_rows(:before_spellings, old_spellings, () => {
    write_directly("update card set state = 'NY' where number = '77'")
    expect correct("77", `{"balance_cents":5}`, "NY").status() == 200
    expect listed_cards("NY").sorted() == [card("7-7", 100), card("77", 5)]
  })
}

const old_expiry: Sql = """
  insert into card (number, state, balance_cents, is_promotional, issued_on, dormant_on, expires_on)
  values ('A', 'DE', 500, false, '2019-03-01', '2024-03-01', '2019-02-28')
  """

test "a card that was already loaded keeps an expiry from before it was issued" {
  with_old_rows(:before_spellings, old_expiry, () => {
    expect admin().get("/states/DE/cards").text_at("items.0.expires_on") == "2019-02-28"
    expect summary(draft(2024)) == "A 500 = 500"
  })
}

test "a correction has to mend an expiry from before the card was issued" {
  with_old_rows(:before_spellings, old_expiry, () => {
    for body in [`{"balance_cents":5}`, `{"balance_cents":500}`] {
      expect correct("A", body).text_at("field") == "expires_on"
    }

    expect correct("A", `{"issued_on":"2019-02-28"}`).status() == 200
  })
}

const old_export: Sql = """
  insert into report (state, year, number, status, reportable_cents, refund_cents, total_cents)
  values ('DE', 2024, 0, 'exported', 0, 0, 0)
  """

test "a report that was already exported is reopened on the record" {
  with_old_rows(:before_spellings, old_export, () => {
    expect reopened_in(2024) == "[]"
    expect act("reopen", 1).json_at("reopened") == "[{reopening(1, 0, "2027-03-01")}]"
  })
}

// A is filed, and B is on an amendment.
const old_calendar_year: Sql = """
  insert into card (number, state, balance_cents, is_promotional, issued_on, dormant_on) values
    ('A', 'DE', 100, false, '2019-03-01', '2024-09-01'),
    ('B', 'DE', 200, false, '2019-03-01', '2024-10-01'),
    ('C', 'DE', 400, false, '2019-03-01', '2025-09-01');
  insert into report (state, year, number, status, reportable_cents, refund_cents, total_cents)
    values ('DE', 2024, 0, 'filed', 100, 0, 100), ('DE', 2024, 1, 'draft', 200, 0, 200);
  insert into remittance values ('A', 'DE', 2024, 0, 100), ('B', 'DE', 2024, 1, 200)
  """

test "a database from before year ends has calendar years, and its reports as they were" {
  with_old_rows(:before_year_ends, old_calendar_year, () => {
    expect year_ends_of() == "[]" and days_of_year(2024) == "2024-01-01 to 2024-12-31"
    expect is_refused_for(save_year_end(2024, 6), 2024)
    set_year_end(2025, 6)
    expect summary(1) == "A 100 = 100" and summary(2) == "B 200 = 200" and draft(2024) == 2
    expect listed_years() == ["2024: 2 draft", "2026: 1 undrafted"]
  })
}

// The rule means 2 or 500, as it did when it was saved.
const old_commas: Sql = """
  insert into rule (state, effective_on, exempt_if, saved_by)
  values ('DE', '2020-01-01', 'balance_cents in (2,500)', 1)
  """

test "a rule that was saved with unclear commas keeps its meaning, but can't be saved again" {
  with_old_rows(:before_spellings, old_commas, () => {
    _ = load([card("A", 2), card("B", 500), card("C", 2500)])
    expect summary(draft(2024)) == "C 2500 = 2500"
    exempt_if = admin().get("/states/DE/rules").text_at("items.0.exempt_if")
    expect exempt_if == "balance_cents in (2,500)"
    expect is_bad_field(save_rule("2020-01-01", exempt_if), "exempt_if")
  })
}

// X and Y are on a draft of the year 24.
const old_years: Sql = """
  insert into card (number, state, balance_cents, is_promotional, issued_on, dormant_on) values
    ('X', 'DE', 100, false, '0019-03-01', '0024-03-01'),
    ('Y', 'DE', 100, false, '0019-03-01', '0024-03-01');
  insert into report (state, year, number, status, reportable_cents, refund_cents, total_cents)
    values ('DE', 24, 0, 'draft', 200, 0, 200);
  insert into remittance values ('X', 'DE', 24, 0, 100), ('Y', 'DE', 24, 0, 100);
  insert into rule (state, effective_on, exempt_if, saved_by) values ('DE', '0020-01-01', 'false', 1)
  """

test "a card from before 1900 has to have every date mended at once" {
  with_old_rows(:before_spellings, old_years, () => {
    x = card("X", dormant_on: "0024-03-01", issued_on: "0019-03-01")
    expect listed_cards()[0] == x and is_bad_field(load([x]), "cards[0].issued_on")
    for (body, field) in [
      (`{"balance_cents":100}`, "issued_on"),
      (`{"dormant_on":"2024-03-01"}`, "issued_on"),
      (`{"issued_on":"2019-03-01"}`, "dormant_on"),
      (
        `{"issued_on":"2019-03-01","dormant_on":"2024-03-01","expires_on":"0030-01-01"}`,
        "expires_on",
      ),
    ] {
      expect is_bad_field(correct("X", body), field)
    }

    mended = correct("X", `{"issued_on":"2019-03-01","dormant_on":"2024-03-01"}`)
    expect drafts_in(mended) == ["24: Y 100 = 100"]
  })
}

test "a report from before 1900 is still redrafted, exported, reopened and filed" {
  with_old_rows(:before_spellings, old_years, () => {
    expect request_draft(24).status() == 400
    withdrawn = admin().delete("/states/DE/rules/0020-01-01")
    expect drafts_in(withdrawn) == ["24: X 100, Y 100 = 200"]
    expect act("export", 1).body.contains(",X,0024-03-01,100")
    _ = export_and_file(act("reopen", 1).int_at("unfiled.id"))
  })
}

// C was loaded after 2024 was exported, and X and Y are on a draft of the year 24.
const old_misreadings: Sql = """
  insert into rule (state, effective_on, exempt_if, saved_by)
    values ('DE', '0020-01-01', 'balance_cents in (2,500)', 1);
  insert into card (number, state, balance_cents, is_promotional, issued_on, dormant_on, year) values
    ('A', 'DE', 700, false, '2019-03-01', '2024-03-01', 2024),
    ('B', 'DE', 500, false, '2019-03-01', '2024-03-01', 2024),
    ('C', 'DE', 900, false, '2019-03-01', '2024-03-01', 2024),
    ('X', 'DE', 100, false, '0019-03-01', '0024-03-01', 24),
    ('Y', 'DE', 100, false, '0019-03-01', '0024-03-01', 24);
  insert into report (state, year, number, status, reportable_cents, refund_cents, total_cents)
    values ('DE', 24, 0, 'draft', 200, 0, 200), ('DE', 2024, 0, 'exported', 700, 0, 700);
  insert into remittance
    values ('X', 'DE', 24, 0, 100), ('Y', 'DE', 24, 0, 100), ('A', 'DE', 2024, 0, 700)
  """

test "an earlier release's export is known to be out of date, and its misreadings can be mended" {
  with_old_rows(:before_token_index, old_misreadings, () => {
    expect is_out_of_date() and card_numbers() == ["A", "B", "C", "X", "Y"]
    expect drafts() == ["DE 24 #0: X 100, Y 100 = 200"]
    expect act("reopen", 2).int_at("unfiled.total_cents") == 1600

    mended = correct("X", `{"issued_on":"2019-03-01","dormant_on":"2024-03-01"}`)
    expect drafts_in(mended) == ["24: Y 100 = 100", "2024: A 700, C 900, X 100 = 1700"]
    expect admin().delete("/states/DE/cards/Y").status() == 204 and summaries(24) == [" = 0"]
    expect drafts_in(admin().delete("/states/DE/rules/0020-01-01"))
      == ["24:  = 0", "2024: A 700, B 500, C 900, X 100 = 2200"]
  })
}
