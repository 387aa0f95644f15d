// The example in README.md. Change the two together.
import ./app { App }
import ./keyboard { screen_of, turn, unwrapped }

test "the example in README.md runs as shown" {
  var state = App.new(2)
  for (keys, seen) in [
    ("x", "You stop at 1 find: f goes there, and b bags it."),
    ("fb", "Bagged from A (garden soil): a loaded bone die. It always rolls a six."),
    ("x", "You take 1 bucket of A (garden soil) away."),
    ("", "✓ A"),
    ("raj", "Recorded: A (garden soil) lies over J (cinders)."),
    ("jjhhh", "You're on J (cinders)."),
    ("e", "Along this edge, J (cinders) thins out and peels away from B (brick floor)."),
    ("rjb", "Recorded: J (cinders) lies over B (brick floor)."),
    ("x", "You take 47 buckets of J (cinders) away. You stop at 1 find"),
    ("fbx", "You take 1 bucket of J (cinders) away."),
  ] {
    expect unwrapped(edit state, keys).contains(seen)
  }

  notebook = screen_of(edit state, "d").lines()
  for i, row in ["│[A] ", "│ │  ", "│[J] ", "│ │  ", "│[B] "] {
    expect notebook[2 + i].starts_with(row)
  }

  marks = screen_of(edit state, "vy").lines()
  expect marks[3].starts_with("Your diagram has 2 of the ground's 19 links, with 0 wrong records.")
  expect marks[4].starts_with("You dug away 10 contacts and 0 finds unrecorded.")
  expect marks[5].starts_with("You stripped 0 deposits too soon.")
  expect screen_of(edit state, turn(:marks, :dug_away)).contains("A over C (oyster pit)")
}
