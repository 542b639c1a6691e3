fn main_room(from: Time, to: Time) -> Passage { Passage { room: "main", from, to } }

test "cuts may be unsorted, nested, touching or in another room" {
  cuts = [
    main_room(90, 200),
    main_room(20, 40),
    main_room(25, 30),
    main_room(40, 50),
    Passage { room: "side", from: 0, to: 100 },
  ]

  expect main_room(10, 100).outside(cuts) == [main_room(10, 20), main_room(50, 90)]
  expect main_room(10, 100).inside(cuts) == [main_room(20, 50), main_room(90, 100)]
}

test "a cut that only touches a passage takes nothing from it" {
  cuts = [main_room(0, 10), main_room(11, 20)]
  expect main_room(10, 11).outside(cuts) == [main_room(10, 11)]
  expect main_room(10, 11).inside(cuts).is_empty()
}
