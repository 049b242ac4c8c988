// Numbered selections, which are the plants and bulks that are selfed from a cross, step by step.
part of register

// `source` is the source's own name, which can't change. A bulk has no number.
pub data SelectionName { source: Text, number: Number? }

pub fn SelectionName.text(self) -> Text {
  if @number is some(number) { "{@source}-{number}" } else { "{@source}-B" }
}

pub data Selection { name: SelectionName, nicknames: List<Text> = [] }

spec fn Selection.is_well_named(self) -> Bool {
  not names.is_cross_number(names.key(@name.text()))
    and every nickname in @nicknames { names.check(nickname) succeeds }
}

spec fn Selection.has_usable_names(self, directory: Directory, id: Id) -> Bool {
  is_free(directory, names.key(@name.text()), id)
    and every nickname in @nicknames { is_usable(directory, nickname, id) }
}

pub fn Plant.selection_name(self) -> SelectionName? {
  if @kind is :selection(selection) { selection.name } else { none }
}

pub fn Plant.is_bulk(self) -> Bool {
  @kind is :selection(selection) and selection.name.number is none
}

// Whether the origin is the cross or the numbered selection that the name gives.
spec fn is_source(plants: [Plant], origin: Origin, name: SelectionName) -> Bool {
  origin is :selected(source)
    and source < plants.size
    and plants[source].kind is not :line(_)
    and plants[source].name() == name.source
}

// The cross that a plant is or was selected from, and how many steps of selection there have been
// since.
pub data CrossBehind { parents: Pair, selfings: Int }

pub fn Register.cross_behind(self, plant: Id) -> CrossBehind {
  var id = plant, selfings = 0
  while @origin(id) is :selected(source) {
    id = source
    selfings += 1
  }

  parents = @cross_parents(id) else panic("numbered selections go back to a cross")
  CrossBehind { parents, selfings }
}

// Returns the numbered selections that come straight from a source, in the order they were entered.
pub fn Register.selections_from(self, source: Id) -> List<Id> {
  claim every id: Id {
    result.has(id)
      == (id < @plants.size
        and @plants[id].kind is :selection(_)
        and @lineage.origins[id] == Origin.selected(source))
  }

  var found = List<Id>()
  for id, origin in @lineage.origins {
    if origin == Origin.selected(source) and @plants[id].kind is :selection(_) { found.push(id) }
  }

  found
}

// Returns the highest number that a plant from this source has, or 0.
pub fn Register.last_under(self, source: Id) -> Int {
  claim result >= 0
  claim every id, plant in @plants {
    if plant.selection_name()?.number is some(number)
        and @lineage.origins[id] == Origin.selected(source) {
      number <= result
    }
  }

  @selections_from(source).filter_map(id => @plants[id].selection_name()?.number).max() else 0
}

// Says why nothing can be selected from this plant.
pub fn Register.source_refusal(self, source: Id) -> Refusal? {
  claim (result is none)
    == (@plants[source].kind is not :line(_) and not @plants[source].is_withdrawn)

  if @plants[source].kind is :line(line) { return :line_as_source(line.name) }
  if @plants[source].is_withdrawn { :withdrawn_source(@name(source)) } else { none }
}

// Enters a plant with this number under its source, or else the source's bulk.
pub fn Register.add_selection(edit self, source: Id, number: Number?) -> Id {
  require source < @plants.size

  spec name = SelectionName { source: (old @plants)[source].name(), number }
  claim if succeeds {
    result == old @plants.size
      and (old self).source_refusal(source) is none
      and @plants == old @plants + [Plant { kind: :selection(Selection { name }) }]
      and @lineage.origins == old @lineage.origins + [Origin.selected(source)]
      and @last_number == old @last_number
  }

  claim if fails { identical(self, old self) }

  if @source_refusal(source) is some(refusal) { fail refusal }
  id = @plants.size
  selection = Selection { name: SelectionName { source: @name(source), number } }
  check_selection_names(@directory, @plants, selection, id)
  enter_names(edit @directory, selection.name.text(), selection.nicknames, id)
  @lineage.add(:selected(source))
  @plants.push(Plant { kind: :selection(selection) })
  id
}

pub fn Register.correct_selection(edit self, id: Id, take nicknames: List<Text>) {
  require id < @plants.size
  claim succeeds == every nickname in nicknames { is_usable(old @directory, nickname, id) }

  // **Only its nicknames change.**
  claim if succeeds {
    (old @plants)[id].selection_name() is some(name)
      and @is_corrected(
        old self,
        id,
        :selection(Selection { name, nicknames }),
        (old @lineage).origins[id],
      )
  }

  claim if fails { identical(self, old self) }

  name = @plants[id].selection_name() else panic("only a selection is corrected as one")
  selection = Selection { name, nicknames }
  check_nicknames(@directory, @plants, selection.nicknames, id)
  @directory.forget(id)
  enter_names(edit @directory, selection.name.text(), selection.nicknames, id)
  @plants[id].kind = :selection(selection)
}

fn check_selection_names(directory: Directory, plants: [Plant], selection: Selection, id: Id) {
  claim succeeds == selection.has_usable_names(directory, id)
  claim if succeeds {
    selection.is_well_named()
      and are_free(directory, selection.name.text(), selection.nicknames, id)
  }

  name = selection.name.text()

  // A file's names are entered before its sources are looked up. If a row's source is just "#", its
  // plant #-8 is a spelling of the cross number #8. No plant is called "#", so that's what to
  // report.
  if names.is_cross_number(names.key(name)) { fail Refusal.not_registered(selection.name.source) }

  if directory.find(name) is some(owner) and owner != id {
    fail Refusal.selected_twice(selection.name)
  }

  check_nicknames(directory, plants, selection.nicknames, id)
}
