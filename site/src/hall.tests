import ./helpers/scenes { long_hall }

test "a bank ends at the chasms on either side of it, though the others are level with it" {
  (x, bank) = each((714.9, 0), (715.0, -1), (835.0, -1), (835.1, 1), (1700.0, 2), (2500.0, 3))
  robot = Robot { number: 1, at: xy(x, 485.0), footing: :clamped, is_hanging: false }
  for other in 0..=3 { expect long_hall.is_on_bank(other, robot) == (other == bank) }
}
