import ./fixtures { beats }

test "no comparisons make no groups" { expect linked_groups([]).is_empty() }

test "rowers with no chain between them are in separate groups" {
  groups = linked_groups([beats("Eve", "Bea", 1), beats("Ann", "Cat", 1), beats("Dee", "Cat", 1)])
  expect groups.map(group => group.join(" ")) == ["Ann Cat Dee", "Bea Eve"]
}

test "one comparison joins two whole groups" {
  groups = linked_groups([beats("Ann", "Bea", 1), beats("Cat", "Dee", 1), beats("Bea", "Dee", 0)])
  expect groups.map(group => group.join(" ")) == ["Ann Bea Cat Dee"]
}
