// How many ticks the chain faces a step before it dares, given two seconds to.
fn ticks_to_dare(edit hesitation: Hesitation, danger: Danger?) -> Int? {
  for tick in 1..=240 {
    hesitation.face(danger, none)
    if hesitation.dares_step() { return tick }
  }

  none
}

test "a safe step is taken at once, a harmful one after 100 ticks, and one that strands never" {
  var hesitation = Hesitation()
  expect ticks_to_dare(edit hesitation, none) == 1
  expect ticks_to_dare(edit hesitation, :stranding_cart) is none
  for danger in [Danger.overload(5), :tipping, :throwing_cart] {
    expect ticks_to_dare(edit hesitation, danger) == 101
  }
}

test "the wait doesn't start again if only the joint that would break changes" {
  var hesitation = Hesitation()
  for _ in 0..60 { hesitation.face(:overload(5), 5) }
  expect ticks_to_dare(edit hesitation, :overload(6)) == 41
}
