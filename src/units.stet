// Works out which units the station rejects, and which the table does.
import ./limits { Verdict }
import ./station { Class, Mark }

// Whether each side has rejected any of a unit's readings.
type Rejections { by_station: Bool = false, by_table: Bool = false }

fn Rejections.add(edit self, other: Rejections) {
  @by_station = @by_station or other.by_station
  @by_table = @by_table or other.by_table
}

// The units of one file, in the order of their first rows.
pub type Units { by_name: Map<Text, Rejections> }

pub fn Units.new() -> Units { Units { by_name: Map() } }

pub fn Units.size(self) -> Size { @by_name.size }

// `names` has each reading's unit, and `verdicts` are the table's.
pub fn Units.add(edit self, names: [Text], marks: [Mark], verdicts: [Verdict]) {
  require marks.size == names.size, verdicts.size == names.size

  for at, name in names {
    @by_name.get_or_insert(name, Rejections {}).add(Rejections {
      by_station: marks[at] == :rejected,
      by_table: station.is_rejection(verdicts[at]),
    })
  }
}

// Adds the units of a later part of the file.
pub fn Units.append(edit self, later: Units) {
  for name, rejections in later.by_name {
    @by_name.get_or_insert(name, Rejections {}).add(rejections)
  }
}

// Returns the units that are escapes or overkills.
pub fn Units.overturned(self) -> List<(Text, Class)> {
  @by_name.filter_map((name, rejections) => {
    (name, try station.disagreement(rejections.by_station, rejections.by_table))
  })
}
