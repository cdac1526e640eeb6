// Compares whole plans with an exact model, on two families of drawn wells. The model, the wells
// and the checks are in full_size/.

import ../src/row { Row }
import ./full_size/counting {
  expect_every_effect_of_a_batch, expect_every_effect_of_a_scale, expect_every_kind,
  expect_every_kind_of_bad_wall, expect_every_kind_of_stage,
}
import ./full_size/exact_model { span }
import ./full_size/extreme_wells {
  batched_extreme_case, deepest, extreme_case, scaled_extreme_case, staged_extreme_case,
}
import ./full_size/real_wells { batched_real_case, real_case, scaled_real_case, staged_real_case }

// Wells of real sizes.

test "a real well's plan agrees with the model" (seed: u64) { _ = real_case(seed).compare() }

test "the real wells have every kind of outcome" {
  var rows = List<Row>()
  for seed in 0..150 { rows.append(real_case(u64(seed)).compare()) }

  expect_every_kind(rows, 5)
  expect rows.count(row => row.outcome is :planned(_) and row.plug.top > 15_000) >= 5
}

test "the real wells have damaged casing, and plugs that rest on an unsound bottom" {
  expect_every_kind_of_bad_wall(400, real_case, 5)
}

test "a real well's stages agree with the model" (seed: u64) {
  _ = staged_real_case(seed).compare()
}

test "the real wells have every kind of stage" {
  var rows = List<Row>()
  for seed in 0..150 { rows.append(staged_real_case(u64(seed)).compare()) }

  expect_every_kind(rows, 5)
  expect_every_kind_of_stage(rows, 5)
}

test "a real well's batches agree with the model" (seed: u64) {
  _ = batched_real_case(seed).compare()
}

test "the real wells have every effect of a smallest batch" {
  expect_every_effect_of_a_batch(300, batched_real_case, 5)
}

test "a real well with a caliper's scale agrees with the model" (seed: u64) {
  _ = scaled_real_case(seed).compare()
}

test "the real wells have every effect of the caliper's scale" {
  expect_every_effect_of_a_scale(300, scaled_real_case, 5)
}

// Extreme wells, whose settings are often at the ends of their ranges.

test "an extreme well's plan agrees with the model" (seed: u64) { _ = extreme_case(seed).compare() }

test "the extreme wells have every kind of outcome, and the largest numbers" {
  var rows = List<Row>()
  for seed in 0..40_000 { rows.append(extreme_case(u64(seed)).compare()) }

  expect_every_kind(rows, 50)
  expect rows.any(row => row.outcome is :planned(_) and row.plug == span(0, deepest))
  expect rows.any(row => row.outcome is :planned(_) and row.plug == span(0, 1))
  expect rows.any(row => row.stages().any(stage => stage.pumping.sacks > 200_000_000_000))
  expect rows.any(row => row.stages().any(stage => stage.pumping.water > 3_800_000))
}

test "an extreme well's stages agree with the model" (seed: u64) {
  _ = staged_extreme_case(seed).compare()
}

test "the extreme wells have every kind of stage" {
  var rows = List<Row>()
  for seed in 0..40_000 { rows.append(staged_extreme_case(u64(seed)).compare()) }

  expect_every_kind_of_stage(rows, 5)
}

test "an extreme well's batches agree with the model" (seed: u64) {
  _ = batched_extreme_case(seed).compare()
}

test "the extreme wells have every effect of a smallest batch" {
  expect_every_effect_of_a_batch(40_000, batched_extreme_case, 5)
}

test "an extreme well with a caliper's scale agrees with the model" (seed: u64) {
  _ = scaled_extreme_case(seed).compare()
}

test "the extreme wells have every effect of the caliper's scale" {
  expect_every_effect_of_a_scale(40_000, scaled_extreme_case, 5)
}
