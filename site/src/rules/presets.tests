import ./inset { inset_of }
import ./outline { fit }

test "every preset starts with a sound inset" {
  for it in all {
    expect inset_of(fit(it.design), it.design.border) is :sound(_)
  }
}
