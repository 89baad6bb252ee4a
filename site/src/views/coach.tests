import test_tabs { open_tab }
import ../player { coach, type_in }

test "a complaint says what the ticket names" with test_tabs {
  (number, symbols, expected) = each(
    (2, "2n", "The ticket for column 3 names no N."),
    (1, "lobstersnubs1a1o", "The ticket for column 4 names no other O."),
    (1, "lobstern1", "The ticket for column 4 names no space."),
    (2, "3newt2p2", "The ticket for column 3 names no other space."),
  )
  tab = open_tab("/?edition=morning&story={number}")
  type_in(tab, symbols)
  expect coach(tab) == expected
}
