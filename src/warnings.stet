// The warnings that follow a map, about access that a station can't be given or is about to lose.
import ./bundles { Action, Right }
import ./design { Design }
import ./issued { Grant, IssuedMap }
import ./layout { Layout, is_sound }
import ./report { ungranted }
import ./wording { field_names }

pub fn of_layout(design: Design, layout: Layout, issued: IssuedMap?) -> List<Text> {
  proved require is_sound(design, layout)

  losses = if issued is some(map) { loss_warnings(design, layout, map) } else { [] }
  denial_warnings(design, layout) + losses
}

// Names the permissions that no grant could give, now or in a later season.
fn denial_warnings(design: Design, layout: Layout) -> List<Text> {
  proved require is_sound(design, layout)

  // `grant_unused` withholds a permission just if another field in the sector denies it. So those
  // that are still ungranted after it are the answer, whether or not this run asked for it.
  var widest = copy layout, lines = List<Text>()
  widest.grant_unused(design)
  for station, name in design.stations {
    for action in Action.all {
      ids = ungranted(design, widest, Right { station, action })
      if ids.is_empty() { continue }
      lines.push(
        "another field in the sector denies {name}: {action.name} {field_names(design, ids)}"
      )
    }
  }

  lines
}

// Names the stations that each `grant` line drops. They needn't be in the design.
fn loss_warnings(design: Design, layout: Layout, issued: IssuedMap) -> List<Text> {
  var lines = List<Text>()
  for sector in layout.grants.keys().sorted() {
    before = issued.grants.get(sector) else continue
    after = Grant.of(design, layout.grants[sector])
    for action in Action.all {
      lost = holders(before, action).difference(holders(after, action))
      if lost.is_empty() { continue }
      lines.push("sector {sector} loses {action.name}: {lost.keys().sorted().join(" ")}")
    }
  }

  lines
}

fn holders(grant: Grant, action: Action) -> read Set<Text> {
  match action {
    :read => grant.readers
    :write => grant.writers
  }
}
