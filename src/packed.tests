test "every village is counted, however many blocks they fill" {
  size = each(0, 1, 63, 64, 65, 128, 313)
  all_first = Packed.of(List.filled(size, some(Side.first)))
  in_turn =
    Packed.of(List.filled_by(size, at => [some(Side.second), none, some(Side.first)][at % 3]))
  expect all_first.count_on(:first, all_first, :first) == size
  expect all_first.count_on(:first, in_turn, :first) == size / 3
  expect all_first.count_on(:first, in_turn, :second) == size.ceil_div(3)
  expect all_first.count_on(:second, in_turn, :second) == 0
}
