// What the two sensors measure, and a trace of it over time.
import csv

// Times are counted in milliseconds from the start of the trace, on a clock that all devices share.
pub type Time = Int

// A percentage of a sensor's range, where 0 is rest.
pub type Level = Int where -100 <= it <= 100

// Positive levels are a puff, a turn to the right and a nod upward.
pub data Levels { breath: Level = 0, turn: Level = 0, nod: Level = 0 }

data Row is csv.Csv { ms: u32, breath: Level, turn: Level, nod: Level }

// Each row's levels last until the next row. The rows are in order of time.
pub type Trace { rows: List<Row> }

pub data OutOfOrder { ms: Time, previous_ms: Time }

OutOfOrder is Shown {
  fn text(self) -> LogLine { "times must rise, but {@ms} comes after {@previous_ms}" }
}

pub fn Trace.parse(text: Str) -> Trace {
  rows = csv.decode<Row>(text, ',', csv.RecordOptions { trim_cells: true })
  for i in 1..rows.size {
    if rows[i].ms <= rows[i - 1].ms {
      fail OutOfOrder { ms: rows[i].ms, previous_ms: rows[i - 1].ms }
    }
  }

  Trace { rows }
}

// The sensors are at rest before the first row.
pub fn Trace.levels_at(self, time: Time) -> Levels {
  row = @rows[..@rows.partition_point(each_row => each_row.ms <= time)].last() else return Levels {}
  Levels { breath: row.breath, turn: row.turn, nod: row.nod }
}

pub fn Trace.last_change(self) -> Time { @rows.last()?.ms else 0 }
