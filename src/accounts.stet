// The accounts file, which has each account's floor, fee schedule and limit on overdrafts.
import json { Json }
import ./money { Cents, Overdrafts, Percent }

// An account's name also names its history file.
pub type Name = Text where not it.is_blank(), "can't be blank", not it.has('/'), "can't have a /"

// The fee for a day that ends overdrawn by more than `over_cents`.
pub data Tier { over_cents: Cents = 0, fee_cents: Cents }

pub type Tiers = List<Tier> where is_rising(it), "must be in rising order of over_cents"

// An overdrawn day pays the fee of the deepest tier that it reaches, and a day's interest on the
// whole overdraft.
pub data Schedule { tiers: Tiers, interest_percent: Percent = 0 }

pub data Account {
  name: Name,
  floor_cents: Cents = 0,
  max_overdrafts_per_year: Overdrafts? = none,
  overdraft: Schedule,
}

Account is Json

// Returns the account with `limit` if it has none. Its own wins, even if that's looser.
pub fn Account.with_default_limit(self, limit: Overdrafts?) -> Account {
  claim if @max_overdrafts_per_year is none {
    result == Account { ..self, max_overdrafts_per_year: limit }
  } else {
    result == self
  }

  Account { ..self, max_overdrafts_per_year: @max_overdrafts_per_year else limit }
}

pub data Invalid { reason: Text }

fn is_rising(tiers: [Tier]) -> Bool {
  every i in 1..tiers.size { tiers[i - 1].over_cents < tiers[i].over_cents }
}

// The JSON reader takes a Decimal in quotes too, but a limit has to be a number.
fn refuse_quoted_limits(file: [u8]) {
  for account in json.parse(file).root().items() {
    limit = account.at("max_overdrafts_per_year")
    if limit.value() is :text(_) { fail limit.error("must be a number, without quotes") }
  }
}

pub fn parse(file: [u8]) -> List<Account> {
  // The accounts are all of those in the file, as the strict reader gave them, and no two share a
  // name. They can still share a history, by a link or on a disk that ignores case.
  claim if succeeds {
    json.decode_strict<List<Account>>(file) returns decoded and decoded == result
  }

  claim if succeeds {
    every later in 0..result.size {
      every earlier in 0..later { result[earlier].name != result[later].name }
    }
  }

  // Strict, because a misspelled floor would otherwise be read as no floor.
  accounts = json.decode_strict<List<Account>>(file) catch e { fail Invalid { reason: "{e}" } }
  refuse_quoted_limits(file) catch e { fail Invalid { reason: "{e}" } }

  var names = Set<Text>()
  for account in accounts {
    if names.has(account.name) {
      fail Invalid { reason: "two accounts are named {account.name}" }
    }

    names.add(account.name)
  }

  accounts
}
