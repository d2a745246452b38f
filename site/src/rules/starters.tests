import ./inset { inset_of }
import ./outline { fit }
import ./samples { pin_letters }

test "every starter starts with a sound inset" {
  for it in all {
    expect inset_of(fit(it.design), it.design.border) is :sound(_)
  }
}

test "the bubble's tail and the star's tips aren't arms" {
  name = each("Bubble", "Star")
  found = all.first_where(it => it.name == name) else panic("there's no such starter")
  expect inset_of(fit(found.design), 40) is :sound(_)
}

test "Tab, Card and Bubble come with pins, and all others are Scale" {
  expect all.map(it => pin_letters(it.design, :across))
    == ["-LL---", "-CCCC--R-", "--------", "---LLL-", "----------", "------"]
  expect all.map(it => pin_letters(it.design, :down))
    == ["--TT--", "--TT--B--", "--------", "--BB-BB", "----------", "------"]
}
