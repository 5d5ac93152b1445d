import ./fixtures { airtime, bundles, call_us, shop_plan }

fn after(replies: Str) -> Position? {
  follow(shop_plan(), replies.words().list().map(word => Text(word)))
}

test "More turns the page, and Back returns to the page that listed the choice" {
  second_page = Position { stop: main_menu, page: 1 }
  expect after("98") == second_page
  expect after("98 0") == start
  expect after("98 3 0") == second_page
  expect after("98 3 1") == Position { stop: call_us }
}

test "a number works from any page of its menu" {
  expect after("2") == Position { stop: bundles }
  expect after("98 1") == Position { stop: airtime }
}

test "a question takes any digits but a lone 0, which goes back" {
  expect after(each("1 98", "1 0722", "1 00")) == Position { stop: airtime, page: 1 }
  expect after("1 0") == start
}

test "a reply that a screen doesn't offer leads nowhere" {
  expect after(each("0", "4", "01", "+1", "98 98", "2 0", "1 x", "99999999999999999999")) is none
}
