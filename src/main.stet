// Drafts a gift card issuer's unclaimed property reports, and amends them when a state changes its
// exemption rule. Any number of copies can share the database. NOTES.md has the rules that must
// always hold.

import cores
import keys
import settings
import system
import server/config
import server/db { Db }
import server/db_group
import server/http
import server/slots { SlotTable, Slots }
import ./access { Role }
import ./accounts
import ./card_years
import ./cards
import ./database
import ./drafting
import ./limits
import ./reports
import ./rules
import ./states
import ./year_ends

// A year is only saved by `drafting.update`, so every change keeps the rules of `ledger.apply`.
// Each function that calls it claims which change it makes.
claim never uses db_group.update except [drafting.update]

claim never uses drafting.update except [
  drafting.redraft,
  drafting.redate,
  drafting.export,
  drafting.reopen,
  drafting.file,
]

// Reopening lets an exported report's cards be remitted again, so an admin has to ask for it.
// A function that's listed is let off whoever calls it, so the lists go all the way up to a route.
claim never uses drafting.reopen except [reports.reopen_report]
claim never uses reports.reopen_report except [reports.add_reopen_route]

// Exporting says that staff reviewed a report, and filing that they sent it. Neither is a side
// effect of anything else.
claim never uses drafting.export except [reports.hold_and_download]
claim never uses reports.hold_and_download except [reports.export_report]
claim never uses reports.export_report except [reports.add_export_route]
claim never uses drafting.file except [reports.file_report]
claim never uses reports.file_report except [reports.add_file_route]

// A report only leaves as a CSV by the route that holds it.
claim never uses reports.to_sheet except [reports.hold_and_download]

// Each of these claims that it goes on to redraft the years that it reaches.
claim never uses access.rules_to_change except [rules.put_rule, rules.drop_rule]

claim never uses access.cards_to_change except [
  cards.insert_cards,
  cards.update_card,
  cards.delete_card,
  card_years.move_cards,
]

// A draft only gets a new id for a date when that date is corrected.
claim never uses drafting.redate except [cards.update_card]
claim never uses cards.update_card except [cards.apply_correction]

// A change of year end goes on to `move_years`, which claims that it moves no reported year's days,
// and that the drafts follow their cards.
claim never uses access.year_ends_to_change except [year_ends.put_year_end, year_ends.drop_year_end]
claim never uses card_years.move_cards except [year_ends.move_years]

// No other statement writes.
claim never uses Db.write except [
  accounts.add_account,
  accounts.replace_token,
  cards.insert_cards,
  cards.update_card,
  cards.delete_card,
  rules.put_rule,
  rules.drop_rule,
  year_ends.put_year_end,
  year_ends.drop_year_end,
  drafting.update,
]

fn add_routes(edit router: http.Router<Text>) {
  // Every route but the health check needs a token, including any that's added later.
  claim before http.Router.adds(_, route, _) {
    route.entry is :credential | :staff or route.text.ends_with(" /healthz")
  }

  // Every write to cards, rules, year ends and reports is safe to repeat as it is.
  router.ignore_idempotency_keys()

  accounts.add_routes(edit router)
  states.add_routes(edit router)
  cards.add_routes(edit router)
  rules.add_routes(edit router)
  year_ends.add_routes(edit router)
  reports.add_routes(edit router)
  router.health("/healthz", () => true)
}

// HOSTS lists the names that the server answers to, and DATABASE_URL names the database.
fn main() {
  system.private_file_modes()  // so that this machine's other users can't read what it saves
  host = settings.host("HOST") else "127.0.0.1"
  port = settings.port("PORT") else 8080
  admin_token = Keys.get("ADMIN_TOKEN") else fail config.invalid("ADMIN_TOKEN", "it isn't set")
  if not keys.has_min_size(admin_token, 16) {
    fail config.invalid("ADMIN_TOKEN", "it's under 16 bytes, so it could be guessed")
  }

  http_config = http.Config { max_body: 65_536, staff_role: Int(Role.admin) }

  // Check the settings first, since a migration can't be undone.
  http_config.validate(host)

  // Each write locks its state first (`access.change_state`). A large year takes seconds to draft,
  // so waiting for a lock is cheaper than running it again after a conflict.
  var opened = db.open_from_settings(db.all_read_committed())

  // A draft computes for seconds between its statements, and so do the others on its core.
  opened.idle_transaction_timeout = limits.time_limit
  opened.migrate<database.Migrations>()

  // Up to four cores serve requests. They share what's created above, the database's connections
  // and each state's queue.
  with Slots = SlotTable.new() {
    cores.each(config.core_count(port), _ => {
      with Db = opened {
        http.serve(
          host,
          port,
          http_config,
          request => access.sign_in(request, admin_token),
          http.json_errors,
          add_routes,
        )
      }
    })
  }
}
