import ./helpers { four_cells, move, played, square }

test "an order can be long or short, in either case" {
  line = each("p f3 up", "Pip F3 UP", "  p\tf3   u ")
  expect parse(line) == :play(:send(:pip, square("f3"), :up))
}

test "the square or the side may be left out" {
  expect parse("q d3") == :play(:send(:quill, square("d3"), none))
  expect parse("q d") == :play(:send(:quill, none, :down))
  expect parse("try q l") == :preview(:send(:quill, none, :left))
}

test parse {
  ""         => :look
  "look"     => :look
  " Undo"    => :undo
  "hint"     => :hint
  "?"        => :help
  "QUIT"     => :quit
  "rest"     => :play(:rest)
  "try rest" => :preview(:rest)
}

test "anything else is a mistake" {
  expect parse(each("f3 up", "try", "rest now", "é", "pi f3")) fails :unknown
  expect parse("q") fails :no_order
  expect parse(each("p m1", "p f8 up", "p up f3", "p f3 north", "p f3 up up")) fails :bad_order
}

test "no line is a crash" (line: Text) {
  is_understood = {
    _ = parse(line)
    true
  } catch _ {
    false
  }

  expect is_understood or not line.is_blank()
}

test "an ant with no square bites where she stands, if she's there" {
  order = Order.send(:pip, none, :up)
  expect order.move(played("", "")) == move("pip e4 up")
  expect order.move(played("", "rest")) fails :not_your_ant
  expect order.move(played(four_cells, "pip d2, rest, pip c1 right, rest")) fails :away
}

test "every move reads back as it's spelled" (any_move: Move) {
  :play(order) = parse(spell(any_move)) else panic("not a move")
  expect order.move(played("", "")) == any_move
}

test "a space from outside ASCII is a space too" {
  expect parse(each("\u{85}", "\u{200b}")) == :look
  expect parse("p\u{a0}f3") == :play(:send(:pip, square("f3"), none))
}
