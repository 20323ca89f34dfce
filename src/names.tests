expect fold(`Ann[]\~`) == fold("aNN\{}|^")
expect fold("a_") != fold("a\u{7f}") and fold("#@") != fold("#`") and fold("#É") != fold("#é")

test "a nickname follows the RFC's grammar, with a longer limit" {
  expect is_nick(each("a", "Ann-2", `[\]^_{|}`, "`", "a".repeat(30)))
}

test "a nickname can't pass for a room, a chair, a server or a list" {
  expect not is_nick(
    each("", "2a", "-a", "#a", "@a", "a.b", "a!b", "a b", "a,b", ":a", "a~", "é", "a".repeat(31))
  )
}

test "a room's name has a prefix, and nothing that would end it" {
  expect is_room_name(each("#a", "&a", "#Finale~é", "#" + "a".repeat(49)))
  expect not is_room_name(
    each("", "#", "a", "#a b", "#a,b", "#a:b", "#\u{7}", "#" + "a".repeat(50))
  )
}
