test "a task keeps its first place, and is a lead if it ever was one" {
  var suspects = Suspects()
  suspects.add_bystander(:remove(1))
  suspects.add(:place(2))
  suspects.add_bystander(:place(2))
  expect suspects.has_bystander() and suspects.leads() == [:place(2)]

  suspects.add(:remove(1))
  expect not suspects.has_bystander() and suspects.all() == [:remove(1), :place(2)]
}
