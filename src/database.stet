// The tables.
import server/db
import server/db_group
import server/db_rules

pub type Migrations {}

// At startup the server runs any of these that it hasn't run before. To change a table, add a step
// at the end, and never edit one that has run.
pub Migrations is db.Schema {
  steps = [
    db.app_id("4c9502896e524dd9"),
    db.step(
      "create_account",
      """
        create table account (
          id bigserial primary key,
          name text not null,
          role text not null,
          token_hash bytea unique);
        insert into account (name, role) values ('admin', 'admin')
        """,
    ),
    db.step(
      "create_state",
      """
        create table state (code text primary key);
        insert into state (code) select unnest(string_to_array(
          'AK AL AR AS AZ CA CO CT DC DE FL GA GU HI IA ID IL IN KS KY LA MA MD ME MI MN MO MP ' ||
          'MS MT NC ND NE NH NJ NM NV NY OH OK OR PA PR RI SC SD TN TX UT VA VI VT WA WI WV WY', ' '))
        """,
    ),
    db.step(
      "create_card",
      """
        create table card (
          number text primary key,
          state text not null references state,
          balance_cents bigint not null check (balance_cents > 0),
          is_promotional boolean not null,
          issued_on date not null,
          dormant_on date not null,
          expires_on date,
          year bigint not null generated always as (extract(year from dormant_on)) stored,
          unique (state, year, number));
        create index card_by_state on card (state, number)
        """,
    ),
    db.step(
      "create_rule",
      """
        create table rule (
          id bigserial primary key,
          state text not null references state,
          effective_on date not null,
          exempt_if text not null,
          saved_by bigint not null references account,
          saved_at timestamptz not null default now(),
          ended_by bigint references account,
          ended_at timestamptz);
        create unique index one_rule_a_day on rule (state, effective_on) where ended_at is null
        """,
    ),
    db_group.create_table,
    // A card's number is the whole primary key of `remittance` and of `refund`, so it can't be in
    // either twice, even under another state or year. Neither index has `report` before `card`, or
    // Postgres might scan a whole year for each line that it deletes.
    db.step(
      "create_report",
      """
        create table report (
          state text not null references state,
          year bigint not null,
          number bigint not null,
          id bigserial not null unique,
          status text not null,
          reportable_cents bigint not null,
          refund_cents bigint not null,
          total_cents bigint not null,
          filed_by bigint references account,
          filed_on date,
          primary key (state, year, number));
        create table remittance (
          card text primary key,
          state text not null,
          year bigint not null,
          report bigint not null,
          cents bigint not null check (cents > 0),
          foreign key (state, year, report) references report,
          foreign key (state, year, card) references card (state, year, number)
            deferrable initially deferred);
        create index remittance_by_year on remittance (state, year, card);
        create table refund (
          card text primary key references remittance,
          state text not null,
          year bigint not null,
          report bigint not null,
          cents bigint not null check (cents < 0),
          foreign key (state, year, report) references report);
        create index refund_by_year on refund (state, year, card)
        """,
    ),
    // The index is on `card.key_of(number)`. A new card's `duplicate` is always 0, so no key can be
    // loaded twice. Only spellings that were stored beside another before this step count from 1.
    // Until Postgres has statistics on the key, it reads the whole table to look up a batch.
    db.step(
      "index_card_by_key",
      """
        alter table card add column duplicate bigint not null default 0;
        update card set duplicate = spelling.rank - 1
        from (
          select number,
            rank() over (partition by ltrim(replace(number, '-', ''), '0') order by number)
          from card
        ) spelling
        where spelling.number = card.number and spelling.rank > 1;
        create unique index card_by_key on card (ltrim(replace(number, '-', ''), '0'), duplicate);
        analyze card
        """,
    ),
    // It doesn't refer to `report`, whose row takes a new id, and goes if it's left with no lines.
    db.step(
      "create_reopening",
      """
        create table reopening (
          state text not null references state,
          year bigint not null,
          number bigint not null,
          id bigint not null unique,
          total_cents bigint not null,
          reopened_by bigint not null references account,
          reopened_on date not null,
          primary key (state, year, number))
        """,
    ),
    db_rules.on_update("reopening_never_changes", "reopening", "false"),
    db_rules.on_delete("reopening_never_goes", "reopening", "false"),
    db_rules.on_update(
      "reopening_is_on_record",
      "report",
      """
        old.status <> 'exported' or new.status <> 'draft'
          or exists (select 1 from reopening where reopening.id = old.id)
        """,
    ),
    db.step(
      "create_year_end",
      """
        create table year_end (
          state text not null references state,
          from_year bigint not null check (from_year between 1900 and 2100),
          end_month bigint not null check (end_month between 1 and 12),
          primary key (state, from_year))
        """,
    ),
    // A card's year now follows its state's year ends, so the server sets it. `remittance` still
    // refers to it, so a card can't be on another year's report, or leave the year of its own.
    db.step("set_card_year", "alter table card alter column year drop expression"),
    // Postgres takes a column with a plain unique index for a key, so changing it would wait for
    // every write that names the account as its author. It doesn't if the index is partial.
    db.step(
      "index_account_by_token",
      """
        alter table account drop constraint account_token_hash_key;
        create unique index account_by_token on account (token_hash) where token_hash is not null
        """,
    ),
  ]
}
