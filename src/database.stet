// The tables. Weights are in kilograms, to the gram.
import server/db

pub type Migrations {}

// At startup the server runs any of these that it hasn't run before. To change a table, add a step
// at the end, and never edit one that has run.
pub Migrations is db.Schema {
  steps = [
    // Another app has another id, so neither starts on the other's database.
    db.app_id("a1c412ec863ae20e"),
    db.step(
      "create_account",
      """
        create table account (
          name text primary key,
          role text not null,
          token_hash bytea not null unique)
        """,
    ),
    db.step("create_ingredient", "create table ingredient (name text primary key)"),
    db.step(
      "create_pile",
      """
        create table pile (
          name text primary key,
          ingredient text not null references ingredient,
          opened_on date not null);
        create table moisture_test (
          pile text not null references pile,
          day date not null,
          moisture_percent numeric(4, 2) not null check (moisture_percent between 0 and 99),
          primary key (pile, day));
        create table stock_count (
          pile text not null references pile,
          day date not null,
          kg numeric(18, 3) not null check (kg >= 0),
          primary key (pile, day))
        """,
    ),
  ]
}
