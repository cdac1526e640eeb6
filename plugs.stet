// Plans the cement plugs that seal an abandoned well, from a caliper log of its diameter.

// A panic would end the C program that calls this, so none is allowed here or in src/.
must not panic

import ./src/row { Job, Row }
import ./src/units { Span }
import ./src/well { Well }

// The zone at this index goes below the hole's total depth.
pub data BadZone { index: Size }

BadZone is Shown {
  fn text(self) -> Text { "zone {@index + 1} goes below the total depth" }
}

// Returns the problem in words, counting zones from 1. Free it when you're done.
export fn BadZone.message(self) -> Text { "{self}" }

// Returns a row for each plug, deepest first, which is the order that they're set in. The zones can
// be in any order, and can overlap. A plug that can't be set still has its row, which says why.
export fn plan(well: Well, job: Job, zones: [Span]) -> List<Row> fails BadZone {
  claim terminates
  claim fails == zones.any(zone => zone.bottom > well.total_depth)

  // **Coverage.**
  claim if succeeds {
    every zone in zones {
      any row in result { job.placing.covers(well, row.plug, zone) }
    }
  }

  // **No overlap.** Each plug ends above the cement of those that were set before it.
  claim if succeeds { are_apart(result) }

  // Each row has the right cement and water for a seated plug in measured hole, or a true refusal.
  claim if succeeds {
    every row in result { job.is_right(well, row) }
  }

  // **No end in a washout,** wherever it is and whatever the job's settings are.
  claim if succeeds {
    every row in result {
      if row.outcome is :planned(_) { not ends_in_washout(well, row.plug) }
    }
  }

  if zones.find_where(zone => zone.bottom > well.total_depth) is some(index) {
    fail BadZone { index }
  }

  places = zones.map(zone => job.placing.place(well, zone)).sorted_by(place => -place.bottom)
  merge(well, job, places)
}

// Works up the hole, since how high a plug's cement stands decides whether it meets the next.
fn merge(well: Well, job: Job, places: [Span]) -> List<Row> {
  proved require every place in places { place.bottom <= well.total_depth }
  proved require every j in 0..places.size {
    every i in 0..j { places[i].bottom >= places[j].bottom }
  }

  claim every place in places {
    any row in result { contains(row.plug, place) }
  }

  claim are_apart(result) and every row in result { job.is_right(well, row) }

  clear_depth = well.clear_depth(job.pipe.outside)
  var rows = List<Row>()
  for at, place in places {
    // A merge only makes the last plug longer, so what was covered stays covered.
    invariant every done in places[..at] {
      any row in rows { contains(row.plug, done) }
    }

    // A merge keeps the lower bottom, so the merged plug stays clear of the rows below it.
    invariant are_apart(rows)
    invariant every row in rows {
      job.is_right(well, row) and row.plug.bottom <= well.total_depth
    }

    invariant every row in rows {
      every i in at..places.size { places[i].bottom <= row.plug.bottom }
    }

    var plug = place
    if rows.last() is some(below) and place.bottom >= below.highest() {
      plug = Span { top: min(place.top, below.plug.top), bottom: below.plug.bottom }
      _ = rows.pop()
    }

    rows.push(job.row_for(well, clear_depth, plug))
  }

  rows
}

spec fn contains(outer: Span, inner: Span) -> Bool {
  outer.top <= inner.top and inner.bottom <= outer.bottom
}

spec fn ends_in_washout(well: Well, plug: Span) -> Bool {
  any section in well.sections {
    rock = section.span
    section.wall is :washed_out(_)
      and (rock.top <= plug.top < rock.bottom or rock.top < plug.bottom <= rock.bottom)
  }
}

spec fn are_apart(rows: [Row]) -> Bool {
  every upper in 0..rows.size {
    every lower in 0..upper {
      bottom = rows[upper].plug.bottom
      bottom < rows[lower].plug.top
        and if rows[lower].outcome is :planned(pumping) { bottom < pumping.top_pipe_out }
    }
  }
}
