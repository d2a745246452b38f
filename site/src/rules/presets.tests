import ./inset { inset_of }
import ./outline { fit }

test "every preset starts with a sound inset" {
  for it in all {
    expect inset_of(fit(it.design), it.design.border) is :sound(_)
  }
}

test "the bubble's tail and the star's tips aren't arms" {
  name = each("Bubble", "Star")
  found = all.first_where(it => it.name == name) else panic("there's no such preset")
  expect inset_of(fit(found.design), 40) is :sound(_)
}
