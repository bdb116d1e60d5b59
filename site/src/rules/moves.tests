import ./samples { item }

test "a move is a throw, a plain move or a trade" {
  (shell, cap) = (item(:small, :blue, :shell), item(:large, :red, :cap))
  expect Move { item: shell, from: 3, to: none }.kind() == :throw
  expect Move { item: shell, from: 3, to: 9 }.kind() == :plain(9)
  expect Move { item: shell, from: 3, to: 9, partner: cap }.kind() == :trade(9, cap)
}
