const top = Point(0, -100)
const middle = Point(5, 5)

test "a click's aim lasts until it's reached, and a held one lasts beyond that" {
  var helm = Helm()
  helm.press(1, middle)
  helm.release(1)
  expect helm.steer(Bead()) == :toward(middle)
  helm.press(1, top)
  expect helm.steer(Bead()) == :toward(top)
  helm.release(1)
  expect helm.steer(Bead()) == :ahead
}

test "only the latest finger steers, and a pointer that isn't down doesn't" {
  var helm = Helm()
  helm.drag(1, middle)
  expect helm.steer(Bead()) == :ahead
  helm.press(1, middle)
  helm.press(2, top)
  helm.drag(1, middle)
  helm.release(1)
  expect helm.steer(Bead()) == :toward(top)
}

test "a key takes over from the pointer, and the latest key wins" {
  var helm = Helm()
  helm.press(1, middle)
  helm.key_down(:left)
  helm.key_down(:right)
  expect helm.steer(Bead()) == :right
  helm.key_up(:right)
  expect helm.steer(Bead()) == :left
}

test "a quick tap inward acts once" {
  var helm = Helm()
  helm.key_down(:inward)
  helm.key_up(:inward)
  expect helm.steer(Bead()) == :inward
  expect helm.steer(Bead()) == :ahead
}

test "letting go of everything keeps the aim until it's reached, and a tap that's yet to act" {
  var helm = Helm()
  helm.press(1, middle)
  helm.release_all()
  helm.drag(1, top)
  expect helm.steer(Bead()) == :toward(middle)
  helm.key_down(:left)
  helm.key_down(:inward)
  helm.release_all()
  expect helm.steer(Bead()) == :inward
  expect helm.steer(Bead()) == :ahead
}
