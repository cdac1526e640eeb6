// Counts the outcomes of drawn cases, since agreeing with the model says nothing about an outcome
// that's never drawn.

import /plugs { plan }
import /src/caliper { Hole }
import /src/row { Row }
import /src/well { Well }
import ./comparing { Case }

// Expects at least this many rows of each kind.
pub fn expect_every_kind(rows: [Row], least: Int) {
  expect rows.count(row => row.stages().any(stage => stage.pumping.water > 0)) >= 10 * least
  expect rows.count(row => row.stages().any(stage => stage.pumping.top_up > 0)) >= least
  expect rows.count(row => row.outcome is :refused(:too_tight(_))) >= least
  expect rows.count(row => row.outcome is :refused(:no_seat(_))) >= least
  for is_above_plug in [false, true] {
    expect rows.count(row => {
      row.outcome is :refused(:unmeasured(gaps))
        and (gaps[0].bottom <= row.plug.top) == is_above_plug
    }) >= least
  }
}

// Expects at least this many plugs of each kind that meets damaged casing, and that rest on an
// unsound bottom.
pub fn expect_every_kind_of_bad_wall(seeds: Int, case_for: fn(u64) -> Case, least: Int) {
  var filled = 0, unmeasured = 0, collapsed = 0, resting = 0
  for seed in 0..seeds {
    case = case_for(u64(seed))
    (model, shoe) = (case.model(), case.hole.casing?.shoe else 0)
    for Row { plug, outcome } in case.compare() {
      crossed = model.between(plug.top.units, plug.bottom.units)
      match outcome {
        :planned(_) => {
          if crossed.any(s => not s.is_sound and s.top < shoe.units) { filled += 1 }
          if crossed.any(s => not s.is_sound and s.bottom == model.depth) { resting += 1 }
        }
        :refused(:unmeasured(gaps)) if gaps[0].top < shoe => unmeasured += 1
        :refused(:too_tight(depth)) if depth < shoe => collapsed += 1
        else => {}
      }
    }
  }

  expect [filled, unmeasured, collapsed, resting].all(count => count >= least)
}

// Expects at least this many rows of each kind that a `max_column` adds.
pub fn expect_every_kind_of_stage(rows: [Row], least: Int) {
  staged = rows.filter(row => row.stages().size > 1)
  expect staged.count(row => row.stages().size > 2) >= 10 * least
  expect staged.count(row => row.stages().any(stage => stage.is_unseated)) >= least
  expect staged.count(row => row.stages().any(stage => stage.pumping.top_up > 0)) >= least
  for is_first_stage in [false, true] {
    expect rows.count(row => {
      row.outcome is :refused(:cannot_stage(depth)) and (depth == row.plug.bottom) == is_first_stage
    }) >= least
  }
}

// Expects at least this many of each thing that a smallest batch can do to a plan.
pub fn expect_every_effect_of_a_batch(seeds: Int, case_for: fn(u64) -> Case, least: Int) {
  var raised = 0, merged = 0, in_gap = 0, too_long = 0
  for seed in 0..seeds {
    var case = case_for(u64(seed))
    rows = case.compare()
    case.job.cement.min_batch = none
    before = plan(Well(case.hole, case.log), case.job, case.zones)
    if rows.size < before.size { merged += 1 }
    for row in rows {
      if not before.any(other => other.plug == row.plug and other.outcome is :planned(_)) {
        continue
      }

      if row.stages().any(stage => stage.pumping.added_sacks > 0) { raised += 1 }
      if row.outcome is :refused(:unmeasured(_)) { in_gap += 1 }
      if row.outcome is :refused(:batch_too_long(_)) { too_long += 1 }
    }
  }

  expect raised >= 10 * least
  expect merged >= least
  expect too_long >= least
  expect in_gap >= least
}

// Expects at least this many plugs of each kind that the caliper's scale refuses, and more that
// it leaves.
pub fn expect_every_effect_of_a_scale(seeds: Int, case_for: fn(u64) -> Case, least: Int) {
  var kept = 0, in_casing = 0, in_rock = 0, risen_into = 0
  for seed in 0..seeds {
    case = case_for(u64(seed))
    believing = Well(Hole { ..case.hole, closed_diameter: none, full_reach: none }, case.log)
    planned = plan(believing, case.job, case.zones).filter(row => row.outcome is :planned(_))
    for row in case.compare() {
      if planned.has(row) { kept += 1 }
      :refused(:unmeasured(gaps)) = row.outcome else continue
      if not planned.any(other => other.plug == row.plug) { continue }

      if gaps[0].top < (case.hole.casing?.shoe else 0) { in_casing += 1 } else { in_rock += 1 }
      if gaps[0].bottom <= row.plug.top { risen_into += 1 }
    }
  }

  expect kept >= 10 * least
  expect in_casing >= least
  expect in_rock >= least
  expect risen_into >= least
}
