import ./samples { every_marking, every_setting, marked }

fn stops(text: Str) -> List<Int> { every_setting.map(it => Int(it.find_stop(marked(text)))) }

// The answers are for the defaults, overvotes passed over, two skips stopping, and both changes.
test stops {
  "012"   => [3, 3, 3, 3]
  "0o1"   => [1, 3, 1, 3]
  "0o"    => [1, 2, 1, 2]
  "0-1-2" => [5, 5, 5, 5]
  "0--1"  => [4, 4, 2, 2]
  "--1"   => [3, 3, 1, 1]
  "0---"  => [4, 4, 4, 4]
  "0--x"  => [4, 4, 4, 4]
  "0--0"  => [4, 4, 2, 2]
  "0--o"  => [3, 4, 2, 2]
  "0o--1" => [1, 5, 1, 3]
  "0-0-1" => [5, 5, 5, 5]
  "0-o-1" => [2, 5, 2, 5]
  "0-x-1" => [5, 5, 5, 5]
}

expect choices_in(marked("2-2o0x21")) == [2, 0, 1]

test "striking a candidate closes the gap, but never joins two skips" {
  for (before, after) in [
    ("031", "01"), ("3", ""), ("-3-1", "-x-1"), ("-33-1", "-x-1"), ("0-31", "0-1"), ("0--3", "0"),
    ("0-x-3", "0"), ("3o", "o"), ("0--31", "0--1"),
  ] {
    expect struck(marked(before), 3) == marked(after)
  }
}

test "striking a candidate changes nobody else's place on a ballot, under any settings" {
  for marks in every_marking(6) {
    rest = struck(marks, 0)
    for settings in every_setting {
      expect choices_in(rest[..settings.find_stop(rest)])
        == choices_in(marks[..settings.find_stop(marks)]).filter(id => id != 0)
    }
  }
}
