// Returns why the file is refused.
fn refusal(file: Str) -> Text {
  _ = parse(file) catch e { return e.reason }
  "accepted"
}

// Returns a file with one account, which has these members as well as those that it needs.
fn file_with_members(members: Str) -> Text {
  `[{"name":"a","overdraft":{"tiers":[]},` + members + "}]"
}

fn file_with_schedule(members: Str) -> Text { `[{"name":"a","overdraft":{` + members + "}}]" }

test "an account has a name, a floor and a fee schedule" {
  file = `[{"name":"payroll","floor_cents":500,"overdraft":{"interest_percent":18.5,`
    + `"tiers":[{"fee_cents":3500},{"over_cents":100000,"fee_cents":9000}]}}]`
  overdraft = Schedule {
    tiers: [Tier { fee_cents: 3500 }, Tier { over_cents: 100_000, fee_cents: 9000 }],
    interest_percent: 18.5,
  }

  expect parse(file) == [Account { name: "payroll", floor_cents: 500, overdraft }]
}

test "the floor and the overdraft's interest may be left out" {
  expect parse(file_with_schedule(`"tiers":[]`))
    == [Account { name: "a", floor_cents: 0, overdraft: Schedule { tiers: [] } }]
}

test "a floor is read exactly" (floor: Cents) {
  expect parse(file_with_members("\"floor_cents\":{floor}"))[0].floor_cents == floor
}

test "a floor that's misspelled, repeated or not whole cents is refused" {
  members = each(
    `"floor":500`,
    `"floor_cents":500,"floor_cents":0`,
    `"floor_cents":500.5`,
    `"floor_cents":"500"`,
    `"floor_cents":null`,
    `"floor_cents":-1`,
    `"floor_cents":1000000000000001`,
  )
  expect refusal(file_with_members(members)).contains("floor")
}

test "a fee schedule that's incomplete, misspelled or negative is refused" {
  members = each(
    `"interest_percent":5`,
    `"tiers":[{"over_cents":5}]`,
    `"tiers":[{"over":5,"fee_cents":1}]`,
    `"tiers":[{"fee_cents":-1}]`,
    `"tiers":[],"interest":5`,
    `"tiers":[],"interest_percent":-5`,
  )
  expect refusal(file_with_schedule(members)).contains("overdraft")
}

test "tiers that tie or are out of order are refused" {
  tiers = `{"over_cents":5,"fee_cents":1},{"fee_cents":2,"over_cents":` + each("5", "4") + "}"
  expect refusal(file_with_schedule("\"tiers\":[{tiers}]")).contains("rising order")
}

test "a name has to be usable as a file's" {
  name = each("", " ", "../a")
  expect refusal(`[{"overdraft":{"tiers":[]},"name":"` + name + `"}]`).contains("name")
}

test "two accounts can't share a name" {
  account = `{"name":"a","overdraft":{"tiers":[]}}`
  expect refusal("[{account},{account}]") == "two accounts are named a"
}

fn limit_in(value: Str) -> Overdrafts? {
  parse(file_with_members("\"max_overdrafts_per_year\":{value}"))[0].max_overdrafts_per_year
}

test "a limit is read exactly" (limit: Overdrafts) { expect limit_in(limit.text()) == limit }

test "a limit is read by its value, and null counts as left out" {
  expect limit_in("0") == 0 and limit_in("365") == 365 and limit_in("null") is none
  expect limit_in(each("1.5", "1.500", "15e-1")) == 1.5
}

test "a limit that isn't a number from 0 to 365 with up to two places is refused" {
  value = each("-0.01", "365.01", "1.005", "1e-400", "1e400", `"1"`, `""`, "false", "[1]")
  expect refusal(file_with_members("\"max_overdrafts_per_year\":{value}"))
    .contains("max_overdrafts_per_year")
}

test "a limit that's misspelled, repeated or misplaced is refused" {
  limit = `"max_overdrafts_per_year":1`
  expect refusal(file_with_members(`"max_overdrafts":1`)).contains("max_overdrafts")
  expect refusal(file_with_members("{limit},{limit}")).contains("max_overdrafts_per_year")
  expect refusal(file_with_schedule("\"tiers\":[],{limit}")).contains("isn't allowed here")
}
