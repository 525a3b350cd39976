// Finds the names that a reference could mean, without trying them all.
import ./names { Fit, TableName }

pub type Directory {
  pub readonly names: List<TableName> = [],
  // The positions of the names that have each path.
  by_path: Map<List<Text>, List<Size>> = Map(),
  // The same for paths that leave out some of a name's qualifiers.
  by_ending: Map<List<Text>, List<Size>> = Map(),
}

pub fn Directory.new() -> Directory { Directory {} }

pub fn Directory.add(edit self, name: TableName) {
  claim @names == old @names + [name]

  path = name.path()
  @by_path.get_or_insert(path, []).push(@names.size)
  for start in 1..path.size {
    @by_ending.get_or_insert(path[start..], []).push(@names.size)
  }

  @names.push(name)
}

// Returns positions in `names`. If many fit, this may return only two of them.
pub fn Directory.fitting(self, reference: TableName, fit: Fit) -> List<Size> {
  claim every at in result { at < @names.size and reference.can_mean(@names[at]) }

  if @names.is_empty() { return [] }
  @candidates(reference.path(), fit).filter(at => @names[at].fit(reference) == fit)
}

// The same, for the best fit that any name has.
pub fn Directory.best(self, reference: TableName) -> List<Size> {
  for fit in Fit.all {
    found = @fitting(reference, fit)
    if not found.is_empty() { return found }
  }

  []
}

fn Directory.candidates(self, path: [Text], fit: Fit) -> List<Size> {
  if fit != :other_qualifiers { return @by_path.get(path) else [] }

  // Every longer name fits, so two are enough to show that the reference is ambiguous.
  var found = List<Size>()
  if @by_ending.get(path) is some(longer) { found.extend(longer.first_items(2)) }
  for start in 1..path.size {
    if @by_path.get(path[start..]) is some(shorter) { found.extend(shorter) }
  }

  found
}
