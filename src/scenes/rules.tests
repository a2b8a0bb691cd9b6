// Saving and withdrawing rules. What that does to filed years is in amendments.tests.
import keys
import server/scenarios
import ../main { fake_keys, with_server }
import ./api { add_staff, admin, card, draft, is_bad_field, load, save_rule, total_in }

with scenarios
with Keys, keys.KeyChecks = fake_keys()

test "a rule that's replaced or withdrawn stays on record" {
  with_server(() => {
    first = save_rule("2024-01-01", "is_promotional").int_at("rule.id")
    expect save_rule("2024-01-01", "is_promotional").int_at("rule.id") == first
    _ = save_rule("2024-01-01", "balance_cents < 500")
    expect admin().get("/states/DE/rules").text_at("items.0.exempt_if") == "balance_cents < 500"
    expect admin().get("/states/NY/rules").int_at("items.size") == 0

    expect admin().delete("/states/NY/rules/2024-01-01").status() == 404
    expect add_staff("ann").delete("/states/DE/rules/2024-01-01").int_at("rule.ended_by") == 2
    expect admin().delete("/states/DE/rules/2024-01-01").status() == 404
    expect admin().get("/states/DE/rules").int_at("items.size") == 0
    expect admin().get("/states/DE/rules?include_ended=true").int_at("items.size") == 2
  })
}

test "a bad rule is refused, and says why" {
  with_server(() => {
    refused = save_rule("2024-01-01", "balance_cents < 5.00")
    expect refused.status() == 400 and refused.text_at("field") == "exempt_if"
    expect refused.contains("whole cents")
    expect save_rule("2024-02-30", "true").status() == 404
    expect admin().delete("/states/DE/rules/0000-01-01").status() == 404
    expect save_rule("2024-01-01", "true", "XX").status() == 404
    expect admin().get("/states/DE/rules").int_at("items.size") == 0
  })
}

test "a condition may have 2,000 bytes, and keeps its spaces" {
  with_server(() => {
    longest = "true".pad_end(2000)
    expect save_rule("2020-01-01", longest).status() == 200
    expect is_bad_field(save_rule("2020-01-01", "false".pad_end(2001)), "exempt_if")

    listed = admin().get("/states/DE/rules?include_ended=true")
    expect listed.int_at("items.size") == 1 and listed.text_at("items.0.exempt_if") == longest
  })
}

test "a comma that could be inside an amount is refused, and any other separates a list" {
  with_server(() => {
    _ = load([card("A", 500), card("B", 1000), card("C", 2500)])
    _ = draft(2024)
    for exempt_if in [
      "balance_cents in (1,000, 2,500)",
      "not balance_cents in (2,500)",
      "balance_cents in (100,250)",
      "balance_cents < 1,000",
    ] {
      refused = save_rule("2020-01-01", exempt_if)
      expect is_bad_field(refused, "exempt_if")
      expect refused.contains("write 1000") and refused.contains("space after a comma")
    }

    expect admin().get("/states/DE/rules?include_ended=true").int_at("items.size") == 0
    expect total_in(save_rule("2020-01-01", "balance_cents in (1000, 2500)")) == 500
    expect total_in(save_rule("2020-01-01", "balance_cents in (500,2500)")) == 1000
    expect total_in(save_rule("2020-01-01", "balance_cents in (2, 500)")) == 3500
    expect total_in(save_rule("2020-01-01", "dormant_on in (2024-03-01,2024-03-02)")) == 0
  })
}

test "a list of amounts is either refused, or exempts just the amounts that its writer meant" {
  with_server(() => {
    amounts = [2, 25, 500, 1000, 2500, 25_500, 1_000_000]
    _ = load(amounts.map(cents => card("{cents}", cents)))
    _ = draft(2024)

    (has_groups, comma) = (each(false, true), each(",", ", ", " ,"))
    for first in amounts {
      for second in amounts {
        written = [first, second].map(n => if has_groups { n.with_commas() } else { "{n}" })
        reply = save_rule("2020-01-01", "balance_cents in ({written.join(comma)})")

        // 2,500 could be one amount or two, whichever this writer meant.
        is_unclear =
          (has_groups and max(first, second) >= 1000) or (comma == "," and 100 <= second <= 999)
        if is_unclear {
          expect is_bad_field(reply, "exempt_if")
        } else {
          expect total_in(reply) == amounts.filter(n => n != first and n != second).sum()
        }
      }
    }
  })
}
