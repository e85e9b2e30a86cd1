// A sheet that has every kind of mark, for the tests of importing and of the settings.

pub const precincts = """
  Precinct,Count,Rank 1,Rank 2,Rank 3,Rank 4
  "Mill, East",44,Ann,,,
  North,35,Bo,,,
  North,6,Cy,Bo,,
  North,6,Cy,overvote,Ann,
  South,5,Cy,skipped,undervote,Bo
  South,3,Di,Di,Cy,Bo
  South,2,Di,,,
  South,3,OVERVOTE,Ann,,
  South,2,,,,
  """

// Its table of rounds, with the default settings.
pub const by_default: List<Text> = [
  "Bo | 35 | 35 | +14 49",
  "Ann | 44 | 44 | 44",
  "Cy | 17 | +3 20 | out",
  "Di | 5 | out | out",
  "Exhausted | 0 | +2 2 | +6 8",
  "by overvote | 0 | 0 | +6 6",
  "with no choice left | 0 | +2 2 | 2",
  "Total | 101 | 101 | 101",
]
