import ./helpers { sample_draw }

test "a draw has its judges and panels, in any order and any case" {
  draw = parse(sample_draw)
  expect draw.passwords.keys() == ["ann", "bob", "CY[", "di"].map(nick => fold(nick))
  expect draw.passwords[fold("cy\{")].matches(Password("cherry-789"))
  expect draw.panels.values().map(panel => panel.value) == [
    Panel { room_name: "#r[1]", chair: fold("ann"), others: Set.of([fold("bob"), fold("cy[")]) },
    Panel { room_name: "#s", chair: fold("di"), others: Set() },
  ]
}

test "tabs, runs of spaces, blank lines and CRLF make no difference" {
  (from, to) = each((" ", "\t"), (" ", " \t "), ("\n", "\r\n"), ("\n", " \r\n\r\n \t\n\n\t"))
  expect parse("{sample_draw}\n".replace(from, to)) == parse(sample_draw)
}

expect parse("") == Draw()
expect parse("judge ann^ apple-123\npanel #r ANN~").panels[fold("#r")].chair == fold("ann^")

test "a mistake is reported by its line number" {
  (line, fault) = each(
    ("judge CY\{ other-pass", Fault.repeated_judge),
    ("judge fay tiny-pw", :bad_password),
    ("judge fay {"x".repeat(101)}", :bad_password),
    ("judge fay :colon-123", :bad_password),
    ("judge fay fig-12345 extra", :unknown_line),
    ("judge fay", :unknown_line),
    ("jugde fay fig-12345", :unknown_line),
    ("Judge fay fig-12345", :unknown_line),
    ("# a comment", :unknown_line),
    ("judge 9fay fig-12345", :bad_nick),
    ("judge fay~ fig-12345", :bad_nick),
    ("judge {"f".repeat(31)} fig-12345", :bad_nick),
    ("panel #R\{1} di", :repeated_room),
    ("panel #t", :unknown_line),
    ("panel t ann", :bad_room_name),
    ("panel #t,#u ann", :bad_room_name),
    ("panel #t ann ANN", :repeated_panelist),
    ("panel #t ann cy[ bob CY\{", :repeated_panelist),
    ("panel #t apple-123", :unknown_panelist),
    ("panel #t ann bob fay", :unknown_panelist),
    ("panel #t ann\rbob", :unknown_panelist),
  )
  expect parse("{sample_draw}\n{line}") fails Mistake { line_number: 7, fault }
  expect parse("\r\n{sample_draw}\n\n{line}\njudge gus grape-123\n") fails Mistake {
    line_number: 9,
    fault,
  }
}

test "a judge's bad line is blamed, and not an earlier panel that names them" {
  expect parse("panel #r ann\njudge ann short") fails Mistake {
    line_number: 2,
    fault: :bad_password,
  }
}

test "a password has 8 to 100 visible ASCII characters" {
  byte = u8(each(0..=255))
  password = concat(["abc", [byte], "x".repeat(each(4, 96))])
  judges = parse(concat(["judge ann ", password])).passwords.size catch _ { 0 }
  expect judges == if 33 <= byte <= 126 { 1 } else { 0 }
}

test "there may be 1000 lines of each kind" {
  full = List.filled_by(1000, i => "judge j{i} password\npanel #{i} j{i}\n").join("")
  expect parse(full).passwords.size == 1000 and parse(full).panels.size == 1000
  expect parse("{full}judge ann password") fails Mistake {
    line_number: 2001,
    fault: :too_many_judges,
  }

  expect parse("{full}panel #r j0") fails Mistake { line_number: 2001, fault: :too_many_panels }
}
