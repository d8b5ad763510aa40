import almanac { Calendar }
import codec
import almanac/samples

fn world_in(text: Str) -> World { json.decode<World>(text) }

// The world as it's read back from JSON, and from bytes.
fn read_back(world: World) -> List<World> {
  from_bytes = bytes.try_decode<World>(bytes.encode(world)) else panic("its bytes can't be read")
  [world_in(json.encode(world)), from_bytes]
}

fn gregorian_from(start_date: Date) -> World {
  World { name: "earth", rules: Rules { ..samples.gregorian, start_date } }
}

test "what was saved before there were start dates still opens, and its JSON is the same" {
  months: List<Int> = [45, 46, 40, 46, 45, 46, 45, 46]
  coast = World { name: "coast", rules: Rules { months, leap_cycles: [5, 60], leap_month: 3 } }
  text = `{"name":"coast","rules":{"months":[45,46,40,46,45,46,45,46],`
    + `"leap_cycles":[5,60],"leap_month":3}}`
  saved = codec.from_hex("822f27df3083da332244077c482d2e282e2d2e2d2e0342053c45636f617374")
    else panic("it's hex")

  expect json.encode(coast) == text
  expect world_in(text) == coast
  expect bytes.try_decode<World>(saved) == coast
  expect read_back(coast) == [coast, coast]
  expect Calendar(world_in(text).rules).to_date(432_109) == Date(1204, 1, 13)
}

test "a start date is saved with the rules" {
  world = gregorian_from(Date(1970, 1, 1))
  ending = `"leap_month":2,"start_date":{"year":1970,"month":1,"day":1}}}`
  expect json.encode(world).ends_with(ending)
  for found in read_back(world) {
    expect Calendar(found.rules).to_date(11_016) == Date(2000, 2, 29)
  }
}

fn with_start(start: Str) -> Text {
  `{"name":"x","rules":{"months":[7,13,13],"start_date":` + start + `}}`
}

test "a start date can be written by hand, with its parts in any order" {
  start = each(`{"year":-500,"month":3,"day":13}`, `{"day":13,"year":-500,"month":3}`)
  expect Calendar(world_in(with_start(start)).rules).to_date(11_016) == Date(-166, 3, 7)
}

test "a start date of null is none, and one that's written as text isn't read" {
  rules = world_in(with_start("null")).rules
  expect rules.start_date is none
  expect Calendar(rules).to_date(11_016) == Date(334, 3, 8)
  expect world_in(with_start(`"1-01-01"`)) fails json.Error { .. }
}

test "bytes that were saved with a start date still open" {
  hex = "822f27df3084c417da332244077c83b2c57fd063e30d0339f30143070d0de0404178"
  rules = Rules { months: [7, 13, 13], start_date: Date(-500, 3, 13) }
  expect bytes.try_decode<World>(codec.from_hex(hex) else panic("it's hex"))?.rules == rules
}

test "a date isn't read if it lacks a part, or has one that it can't hold" {
  parts = each(
    `"year":-500,"month":3`,
    `"year":-500,"day":13`,
    `"month":3,"day":13`,
    `"year":-500,"month":65539,"day":13`,
    `"year":-500,"month":-1,"day":13`,
    `"year":-500,"month":3,"day":65536`,
    `"year":2147483648,"month":3,"day":13`,
    `"year":-2147483649,"month":3,"day":13`,
  )

  expect world_in(with_start(`{` + parts + `}`)) fails json.Error { .. }
}

test "a date that the calendar doesn't have is read back, and left for setup to refuse" {
  for found in read_back(gregorian_from(Date(1900, 2, 29))) {
    expect Calendar(found.rules) fails :no_such_start_date(Date(1900, 2, 29))
  }
}

test "a date is saved as its year, month and day" {
  event = Event { name: "comet", date: Date(-166, 3, 7) }
  expect json.encode(event) == `{"name":"comet","date":{"year":-166,"month":3,"day":7}}`
  expect bytes.try_decode<Event>(bytes.encode(event)) == event
}

// What another program might save as an Event.
data LooseEvent is Json, Bytes { name: Text, date: LooseDate }
data LooseDate { year: Int?, month: Int?, day: Int? }

// A part that's missing, or on either side of a limit.
fn around(least: Int, most: Int) -> Int? { each(none, least - 1, least, 3, most, most + 1) }

fn LooseDate.as_date(self) -> Date? {
  Date(try i32.of(try @year), try u16.of(try @month), try u16.of(try @day))
}

test "in both forms, a date is read just when it has every part, and can hold them" {
  year = around(i32.min_value(), i32.max_value())
  saved = LooseEvent {
    name: "comet",
    date: LooseDate { year, month: around(0, 65_535), day: around(0, 65_535) },
  }

  expect json.try_decode<Event>(json.encode(saved))?.date == saved.date.as_date()
  expect bytes.try_decode<Event>(bytes.encode(saved))?.date == saved.date.as_date()
}
