// The ways to sort homes into groups, and the groups that someone has clicked.
import ./homes { Home, HomeSize, HomeType, Neighborhood }

pub table Facet | label: Str {
  neighborhood  | "Neighborhood"
  size          | "Size"
  home_type     | "Property type"
}

pub type Group = neighborhood(Neighborhood) | size(HomeSize) | home_type(HomeType)

pub fn Facet.groups(self) -> List<Group> {
  claim every group: Group {
    result.count(it => it == group) == Int(group.facet() == self)
  }

  match self {
    :neighborhood => Neighborhood.all.map(it => Group.neighborhood(it))
    :size => HomeSize.all.map(it => Group.size(it))
    :home_type => HomeType.all.map(it => Group.home_type(it))
  }
}

pub fn Facet.group_of(self, home: Home) -> Group {
  match self {
    :neighborhood => :neighborhood(home.neighborhood)
    :size => :size(home.size)
    :home_type => :home_type(home.home_type)
  }
}

pub fn Group.facet(self) -> Facet {
  match self {
    :neighborhood(_) => :neighborhood
    :size(_) => :size
    :home_type(_) => :home_type
  }
}

pub fn Group.has(self, home: Home) -> Bool {
  claim result == match self {
    :neighborhood(it) => home.neighborhood == it
    :size(it) => home.size == it
    :home_type(it) => home.home_type == it
  }

  @facet().group_of(home) == self
}

pub fn Group.name(self) -> Text {
  match self {
    :neighborhood(it) => it.name
    :size(it) => it.name
    :home_type(it) => it.name
  }
}

pub fn Group.label(self) -> Text {
  match self {
    :neighborhood(it) => it.label
    :size(it) => it.label
    :home_type(it) => it.label
  }
}

pub data Selection { groups: List<Group> = [] }

pub fn Selection.toggle(edit self, group: Group) {
  claim @groups.has(group) != (old @groups).has(group)
  claim every other: Group {
    other == group or @groups.has(other) == (old @groups).has(other)
  }

  if @groups.has(group) { @groups.retain(other => other != group) } else { @groups.push(group) }
}

// A facet in which nothing is chosen lets all of its groups in.
pub fn Selection.includes(self, group: Group) -> Bool {
  @groups.has(group) or @groups.all(chosen => chosen.facet() != group.facet())
}

pub fn Selection.admits(self, home: Home) -> Bool {
  // If any neighborhoods are chosen, the home is in one of them, and likewise for sizes and types.
  claim result
    == ((@groups.has(:neighborhood(home.neighborhood))
        or not @groups.any(it => it is :neighborhood(_)))
      and (@groups.has(:size(home.size)) or not @groups.any(it => it is :size(_)))
      and (@groups.has(:home_type(home.home_type)) or not @groups.any(it => it is :home_type(_))))

  @includes(:neighborhood(home.neighborhood))
    and @includes(:size(home.size))
    and @includes(:home_type(home.home_type))
}

pub fn Selection.label(self) -> Text {
  if @groups.is_empty() { return "All homes" }
  chosen = Facet.all.map(facet => facet.groups().filter(group => @groups.has(group)))
  parts = chosen.filter(groups => not groups.is_empty())
  parts.map(groups => groups.map(group => group.label()).join(" or ")).join(", ")
}

// The first facet that isn't narrowed to a single group, and so can still show a mix.
pub fn Selection.open_facet(self) -> Facet {
  Facet.all.first_where(facet => @groups.count(group => group.facet() == facet) != 1)
    else :neighborhood
}
