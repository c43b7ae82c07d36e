fn at(text: Str) -> Moment { time.parse(text) else panic("it's a valid time") }

expect Version { number: 42, published: at("2027-01-06T06:05:00Z") }.name()
  == "000042-20270106T060500Z"

expect next([], at("2027-01-06T06:05:00.9Z"))
  == Version { number: 1, published: at("2027-01-06T06:05:00Z") }

test "a name reads back" (number: Number, seconds: u32) {
  version = Version { number, published: Moment.from_seconds(seconds) }
  expect parse(version.name()) == version
}

test "other names aren't versions" {
  name = each(
    "",
    "notes",
    "42-20270106T060500Z",
    "000000-20270106T060500Z",
    "+00042-20270106T060500Z",
    "000042-20270231T060500Z",
    "000042-20270106T060500Z.bak",
    "000042-202é106T060500Z",
  )

  expect parse(name) is none
}

test "the next number follows the highest, even if the clock was set back" {
  existing = [7, 3].map(number => Version { number, published: at("2030-01-01T00:00:00Z") })
  expect next(existing, at("2027-01-06T06:05:00Z"))?.number == 8
}

const noon = Moment.from_seconds(1_800_000_000)

expect next([Version { number: Int.max_value(), published: noon }], noon) is none
