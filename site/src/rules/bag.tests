fn contents(bag: Bag) -> Text {
  bag.pulleys.map(pulley => "{pulley.letter()}{pulley.efficiency}").join(" ")
}

test "a missing pulley is as poor as the poorest in the bag" {
  expect Bag.of([90, 70, 80]).lineup() == [90, 70, 80, 70, 70, 70, 70, 70, 70]
  expect Bag.of([]).lineup() == [50; most_places]
}

test "a new pulley takes the first free letter, and the last place" {
  expect contents(Bag.of([90, 70, 80]).without(1).adding(60)) == "A90 C80 B60"
}

test "a full bag takes no more" {
  full = Bag.of([90; most_places])
  expect full.is_full() and full.adding(50) == full
}

test "pulleys keep their letters when they're changed or sorted" {
  bag = Bag.of([90, 70, 80, 70]).with_efficiency(0, 60)
  expect contents(bag.led_by([])) == "C80 B70 D70 A60"
  expect contents(bag.led_by([0, 3])) == "D70 A60 C80 B70"
}

test "a saved bag can't have two pulleys with one letter" {
  expect json.try_decode<Bag>(`{"pulleys":[{"tag":1,"efficiency":90}]}`) is not none
  twins = `{"pulleys":[{"tag":1,"efficiency":90},{"tag":1,"efficiency":80}]}`
  expect json.try_decode<Bag>(twins) is none
}
