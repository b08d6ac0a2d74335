import ../sample

expect parse(json.encode(sample.advice_line())) == sample.advice_line()
expect parse(json.encode(sample.blank())) == sample.blank()
expect parse(each("", "[]", `{"menu":{"questions":[]},"callers":[]}`)) is none

test "a file that breaks a rule is refused" {
  (sound, broken) = each(
    (`"kind":"warning","rule":"ignored"`, `"kind":"warning","rule":"counted"`),
    (`"length":16`, `"length":0`),
    (`"delay":4`, `"delay":-4`),
    (`"goal":7`, `"goal":99`),
    (`"otherwise":3`, `"otherwise":99`),
    (`"id":2,"name":"Hasty`, `"id":1,"name":"Hasty`),
    (`"id":2,"kind"`, `"id":1,"kind"`),
    (`"id":2,"phone_key"`, `"id":1,"phone_key"`),
    (`"two","meaning"`, `"one","meaning"`),
  )
  expect parse(json.encode(sample.advice_line()).replace(sound, broken)) is none
}
