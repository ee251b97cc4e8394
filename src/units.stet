// Works out which units the station rejects, and which the table does.
import ./limits { Verdict }
import ./station { Class, Mark }

// Whether each side has rejected any of a unit's readings.
type Rejections { by_station: Bool = false, by_table: Bool = false }

fn Rejections.add(edit self, other: Rejections) {
  @by_station = @by_station or other.by_station
  @by_table = @by_table or other.by_table
}

// The units of one file, in the order of their first rows.
pub type Units { by_name: Map<Text, Rejections> }

pub fn Units.new() -> Units { Units { by_name: Map() } }

pub fn Units.size(self) -> Size { @by_name.size }

pub spec fn Units.has(self, name: Text) -> Bool { @by_name.has(name) }

pub spec fn Units.station_rejects(self, name: Text) -> Bool {
  @by_name.get(name) is some(rejections) and rejections.by_station
}

pub spec fn Units.table_rejects(self, name: Text) -> Bool {
  @by_name.get(name) is some(rejections) and rejections.by_table
}

// True if it has what `earlier` does, and what these rows add. Neither their order nor their
// distance comes into that.
pub spec fn Units.adds_rows(
  self,
  earlier: Units,
  names: [Text],
  marks: [Mark],
  verdicts: [Verdict],
) -> Bool {
  opaque
  every name: Text {
    @has(name) == (earlier.has(name) or any unit in names { unit == name })
      and @station_rejects(name)
        == (earlier.station_rejects(name)
          or any at, unit in names { unit == name and marks.get(at) == :rejected })
      and @table_rejects(name)
        == (earlier.table_rejects(name) or any at, unit in names {
          unit == name and verdicts.get(at) is some(verdict) and verdict is not :pass | :unknown
        })
  }
}

// True if it has just the units and rejections that either part has.
pub spec fn Units.joins(self, first: Units, second: Units) -> Bool {
  opaque
  every name: Text {
    @has(name) == (first.has(name) or second.has(name))
      and @station_rejects(name) == (first.station_rejects(name) or second.station_rejects(name))
      and @table_rejects(name) == (first.table_rejects(name) or second.table_rejects(name))
  }
}

// True if it has every unit and rejection that `earlier` does.
pub spec fn Units.includes(self, earlier: Units) -> Bool { @joins(self, earlier) }

// `names` has each reading's unit, and `verdicts` are the table's.
pub fn Units.add(edit self, names: [Text], marks: [Mark], verdicts: [Verdict]) {
  require marks.size == names.size, verdicts.size == names.size

  claim @adds_rows(old self, names, marks, verdicts)

  for at, name in names {
    invariant @adds_rows(old self, names[..at], marks, verdicts)

    @by_name.get_or_insert(name, Rejections {}).add(Rejections {
      by_station: marks[at] == :rejected,
      by_table: station.is_rejection(verdicts[at]),
    })
  }
}

// Adds the units of a later part of the file.
pub fn Units.append(edit self, later: Units) {
  claim @joins(old self, later)

  for name, rejections in later.by_name {
    invariant every unit: Text {
      @by_name.get(unit)
        == if later.by_name.get(unit) is some(added) and not _rest.has(unit) {
          earlier = (old @by_name).get(unit) else Rejections {}
          some(Rejections {
            by_station: earlier.by_station or added.by_station,
            by_table: earlier.by_table or added.by_table,
          })
        } else {
          (old @by_name).get(unit)
        }
    }

    @by_name.get_or_insert(name, Rejections {}).add(rejections)
  }
}

// Returns the units that are escapes or overkills.
pub fn Units.overturned(self) -> List<(Text, Class)> {
  claim every name: Text {
    result.has((name, :escape)) == (@station_rejects(name) and not @table_rejects(name))
      and result.has((name, :overkill)) == (@table_rejects(name) and not @station_rejects(name))
  }

  @by_name.filter_map((name, rejections) => {
    (name, try station.disagreement(rejections.by_station, rejections.by_table))
  })
}
