// Every time is a whole number of tenths of a second, so what the page shows is never rounded.

// Writes 34 as "3.4".
pub fn decimal(tenths: Int) -> Text {
  require tenths >= 0

  "{tenths / 10}.{tenths % 10}"
}

pub fn seconds(tenths: Int) -> Text { "{decimal(tenths)} s" }

// Reads typed seconds, to the nearest tenth. A comma does for a point.
pub fn read_seconds(text: Str) -> Int? {
  number = try text.trim().replace(",", ".").to_float()
  (number * 10.0).round().to_int()
}

expect seconds(0) == "0.0 s" and seconds(1207) == "120.7 s"
expect read_seconds(" 2,5 ") == 25 and read_seconds("3") == 30 and read_seconds("1.26") == 13
expect read_seconds(each("", "soon", "1e99", "NaN")) is none

test "a time that's shown reads back" (tenths: u16) {
  expect read_seconds(decimal(tenths)) == Int(tenths)
}
