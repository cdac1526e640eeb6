// Plans one drawn case with the library and with the exact model, and checks the answer.

import /plugs { plan }
import /src/caliper { Hole, Reading }
import /src/placing { Zone }
import /src/row { Job, Row }
import /src/units { Span }
import /src/well { Well }
import ./exact_model { Model, is_intact, is_off_scale, model_of, nearest_barrels }

pub data Case { hole: Hole, log: List<Reading>, job: Job, zones: List<Zone> }

// Plans the case both ways, and returns its rows.
pub fn Case.compare(self) -> List<Row> {
  (well, model) = (Well(@hole, @log), @model())
  rows = plan(well, @job, @zones)
  expect rows == model.plan(@zones)

  // Neither the order of the zones nor a repeated one changes the table.
  expect plan(well, @job, @zones.reversed() + @zones) == rows

  // Nor does what a reading that's off the scale says.
  expect plan(Well(@hole, @with_other_off_scale_readings()), @job, @zones) == rows

  for row in rows {
    :planned(schedule) = row.outcome else continue
    @expect_no_warning(row.plug)
    volume = model.volume(row.plug.top.units, row.plug.bottom.units)
    expect well.barrels_in(row.plug) == nearest_barrels(volume)
    expect F64(schedule.sacks) * F64(@job.cement.sack_yield)
      >= model.cubic_feet(row.plug) * (1.0 + F64(@job.cement.excess_percent) / 100.0)
    for stage in schedule.stages {
      expect F64(stage.pumping.sacks) * F64(@job.cement.sack_yield)
        >= model.cubic_feet(stage.span) * (1.0 + F64(@job.cement.excess_percent) / 100.0)
    }
  }

  rows
}

pub fn Case.model(self) -> Model { model_of(@hole, @log, @job) }

// Checks a planned plug against the log itself, since the model could lose the same readings as the
// library.
fn Case.expect_no_warning(self, plug: Span) {
  seat = @job.placing.seat
  for Reading { depth, diameter } in @log {
    if diameter <= 0 { continue }
    if depth < plug.bottom { expect diameter > @job.pipe.outside }
    is_in_bottom_seat =
      plug.bottom < @hole.total_depth and max(plug.bottom - seat, 0) < depth < plug.bottom
    if plug.top < depth < plug.top + seat or is_in_bottom_seat {
      if @hole.casing is some(casing) and depth <= casing.shoe {
        expect depth == casing.shoe or is_intact(casing, diameter)
      } else {
        expect diameter <= @hole.washout_diameter
      }
    }
  }
}

// Returns the log with other numbers that are off the scale, which stop or pass the pipe as before.
fn Case.with_other_off_scale_readings(self) -> List<Reading> {
  others = [@hole.closed_diameter, @hole.full_reach, some(0.001), some(200)].filter_map(d => d)
  @log.map(r => {
    if r.diameter <= 0 or not is_off_scale(@hole, r.diameter) { return r }

    other = others.first_where(d => {
      d != r.diameter
        and is_off_scale(@hole, d)
        and (d > @job.pipe.outside) == (r.diameter > @job.pipe.outside)
    })

    Reading { depth: r.depth, diameter: other else r.diameter }
  })
}
