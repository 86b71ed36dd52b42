const one_arm = "rail r length 100\narm a width 60 speed 1 delay 0\n"

fn complaint(text: Str) -> Text {
  _ = parse(text) catch mistake { return "{mistake.line else 0}: {mistake.message}" }
  "accepted"
}

test "arms and bars belong to the rail above them" {
  machine = parse("{one_arm}rail s length 900\nbar Eb4 at 900\narm a width 5 speed 6 delay 7")
  expect machine.rails.size == 2 and machine.rails[0].bars.is_empty()
  expect machine.rails[1] == Rail {
    name: "s",
    length: 900_000,
    arms: [Arm { name: "a", width: 5000, speed: 6, delay: 7 }],
    bars: [Bar { pitch: 63, position: 900_000 }],
  }
}

test "two arms need room for the wider one" {
  expect complaint("{one_arm}arm b width 100 speed 1 delay 0") == "accepted"
  expect complaint("{one_arm}arm b width 101 speed 1 delay 0")
    == "3: rail r is too short for its arms"
}

test "a rail takes 64 arms and no more" {
  var text = "rail r length 100\n"
  for arm in 0..64 { text.add("arm {arm} width 1 speed 1 delay 0\n") }
  expect complaint(text) == "accepted"
  expect complaint("{text}arm x width 1 speed 1 delay 0") == "66: a rail can have at most 64 arms"
}

test "each mistake is explained" {
  expect complaint("") == "0: there are no rails"
  expect complaint("rail r length 5") == "0: rail r has no arms"
  expect complaint("drum") == "1: a line must begin with rail, arm or bar"
  expect complaint("rail r 5") == "1: expected: rail NAME length MM"
  expect complaint("bar C4 at 0") == "1: a bar must come after its rail"
  expect complaint("arm a width 1 speed 1 delay 1") == "1: an arm must come after its rail"
  expect complaint("{one_arm}rail r length 5") == "3: there's already a rail r"
  expect complaint("{one_arm}arm a width 1 speed 1 delay 1") == "3: rail r already has an arm a"
  expect complaint("{one_arm}arm b width 1 speed 0 delay 1")
    == "3: the speed must be a whole number from 1 to 1000000, not 0"
  expect complaint("{one_arm}bar C4 at 101")
    == "3: the position must be a whole number from 0 to 100, not 101"
  expect complaint("{one_arm}bar H4 at 0") == "3: H4 isn't a pitch from C0 to G9"
  expect complaint("{one_arm}bar C#4 at 0\nbar Db4 at 9") == "4: there's already a bar for Db4"
  expect complaint("{one_arm}bar C4 at 9\nbar D4 at 9") == "4: rail r already has a bar at 9"
}
