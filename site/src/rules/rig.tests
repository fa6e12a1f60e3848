test "the rigs are listed from the simplest" {
  expect all_rigs.size == 21
  expect all_rigs[..7].map(rig => rig.title()) == [
    "1:1 Direct pull", "2:1 C-rig", "3:1 Z-rig", "2:1 on 2:1", "4:1 Tackle", "3:1 on 2:1",
    "2:1 on 3:1",
  ]
}

test "stacking multiplies the advantage and adds up the pulleys" {
  rig = Rig(:three, top: :two)
  expect (rig.promised(), rig.pulleys(), rig.traveling_pulleys()) == (6, 3, 2)
}

test "nothing is stacked on a direct pull" {
  expect Rig(:direct, top: :five) == Rig(:direct)
  expect json.try_decode<Rig>(`{"base":"direct","top":"five"}`) is none
}
