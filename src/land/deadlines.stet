// When each cell is due, and when the next visit has to be made.
part of land

fn RevisitDays.of(self, feature: Feature) -> Interval {
  match feature {
    :boundary => @boundary
    :building => @building
    :interior => @interior
  }
}

// The day that this cell's monitoring began.
pub fn Land.start_of(self, cell: Cell) -> Day {
  claim result == first_day(self, cell)

  cell.monitored_from else @monitored_from
}

pub spec fn first_day(land: Land, cell: Cell) -> Day {
  if cell.monitored_from is some(day) { day } else { land.monitored_from }
}

// The last day on which this cell can be seen in time.
pub fn Land.due(self, cell: Cell) -> DayNumber {
  claim result == time_runs_out(self, cell)

  (cell.last_seen else @start_of(cell)) + @terms.revisit_days.of(cell.feature)
}

// The claims use this, and not `due`, so that a slip in either one fails the proof.
pub spec fn time_runs_out(land: Land, cell: Cell) -> Int {
  start = if cell.last_seen is some(day) { day } else { first_day(land, cell) }
  match cell.feature {
    :boundary => start + land.terms.revisit_days.boundary
    :building => start + land.terms.revisit_days.building
    :interior => start + land.terms.revisit_days.interior
  }
}

// The last day for the next visit. A closed season only brings it forward, even when the day after
// the season is nearer, since by then a cell would be overdue.
pub fn Land.deadline(self) -> DayNumber {
  claim every _, cell in @cells { result <= time_runs_out(self, cell) }
  claim not is_closed(@terms.closed_season, result)

  // It's no earlier than it has to be.
  claim every later: DayNumber {
    later <= result
      or is_closed(@terms.closed_season, later)
      or any _, cell in @cells { time_runs_out(self, cell) < later }
  }

  due = @first_due()
  if @terms.closed_season is some(season) { season.last_open_by(due) } else { due }
}

fn Land.first_due(self) -> DayNumber {
  claim every _, cell in @cells { result <= time_runs_out(self, cell) }
  claim any _, cell in @cells { result == time_runs_out(self, cell) }

  @cells.map((_, cell) => @due(cell)).min() else panic("land has at least one cell")
}

pub fn Land.overdue(self, today: Int) -> Map<Spot, Cell> {
  claim every spot: Spot {
    if @cells.get(spot) is some(cell) and time_runs_out(self, cell) < today {
      result.get(spot) == cell
    } else {
      not result.has(spot)
    }
  }

  @cells.filter((_, cell) => @due(cell) < today)
}
