// No ordinary game comes near this: every wave is at its largest, and none is ever hurt.
test "quiet turns can be told from the most damage that a wave could do" {
  var raiders = 0
  for wave in 0..waves - 1 { raiders += 3 * least_wave(wave) }
  most_damage = full_walls + turns_per_wave * (raiders / 8)

  quiet_turns = each(0..turns_per_wave)
  expect quiet_turns_in(u16(quiet_turns * quiet_mark + each(0, most_damage))) == quiet_turns
}

test "the multiplication gives the exact number of repairs" {
  for damage in 0..full_walls { expect whole_repairs(u16(damage)) == damage / repair_points }
}
