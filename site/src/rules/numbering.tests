import ./outline { Content, Pin }

fn numbers(pins: [Pin?]) -> List<Int> {
  choices = List.filled_by(pins.size, id => Choice {
    id,
    parent: none,
    kind: :service,
    pin: pins[id],
    content: Content {},
  })

  number_choices(choices).map(option => option.number)
}

expect numbers([]) == []
expect numbers([none, none, none]) == [1, 2, 3]
expect numbers([none, 9, none, 1, 3, none]) == [2, 9, 4, 1, 3, 5]

test "a very long menu steps over More's number" {
  expect numbers(List<Pin?>.filled(99, none))[95..] == [96, 97, 99, 100]
}
