// The name that a loss comes back under, when its own is taken.
import ./inside { classroom, monday }

test "a loss whose names are taken doesn't come back under another's id" {
  var volume = classroom()
  for name in ["h (restored 1).png", "h (restored 2).png", "h (restored 2-2).png"] {
    volume.write("ann", name, "", monday)
  }

  for n in 1..=3 { volume.write("ann", "h.png", "{n}", monday) }
  expect volume.restore("ann", 1) == "h (restored 1-2).png"
  expect volume.restore("ann", 2) == "h (restored 2-3).png"
}
