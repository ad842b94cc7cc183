// Screens rootstocks against a plot's soil and grape. The hard limits decide which may be
// recommended, and the merits only put those in order.
import ./tables { Drought, Graft, Grape, Rootstock, Vigour }
import ./units { ChlorosisIndex, Figure, Percent, number_text }

// A soil report may leave out the total lime and the IPC.
pub data Soil {
  active_lime: Percent,
  total_lime: Percent? = none,
  ipc: ChlorosisIndex? = none,
  drought: Drought,
}

pub data Needs { soil: Soil, grape: Grape, vigour: Vigour }

// The soil is no limier and no drier than the rootstock can stand, and the graft is known to take.
pub spec fn is_within_limits(rootstock: Rootstock, soil: Soil, grape: Grape) -> Bool {
  soil.active_lime <= rootstock.active_lime
    and (if soil.total_lime is some(total) { total <= rootstock.total_lime })
    and (if soil.ipc is some(index) { index <= rootstock.ipc })
    and Int(soil.drought) <= Int(rootstock.drought)
    and grape.grafts.get(rootstock.name) is some(:good | :fair)
}

pub table Limit | title: Str {
  active_lime   | "active lime"
  total_lime    | "total lime"
  ipc           | "IPC"
  drought       | "drought"
  graft         | "graft"
}

fn Needs.breaks(self, rootstock: Rootstock, limit: Limit) -> Bool {
  match limit {
    :active_lime => @soil.active_lime > rootstock.active_lime
    :total_lime => @soil.total_lime is some(total) and total > rootstock.total_lime
    :ipc => @soil.ipc is some(index) and index > rootstock.ipc
    :drought => @soil.drought.level > rootstock.drought.level
    :graft => @graft(rootstock) is :incompatible | :untried
  }
}

fn Needs.graft(self, rootstock: Rootstock) -> Graft {
  @grape.grafts.get(rootstock.name) else :untried
}

fn Needs.allows(self, rootstock: Rootstock) -> Bool {
  claim result == is_within_limits(rootstock, @soil, @grape)

  not Limit.all.any(limit => @breaks(rootstock, limit))
}

// The best recommendation comes first.
pub data Screening { needs: Needs, recommended: List<Rootstock>, ruled_out: List<Rootstock> }

pub fn Screening.all(self) -> List<Rootstock> { @recommended + @ruled_out }

pub fn screen(rootstocks: [Rootstock], needs: Needs) -> Screening {
  claim every rootstock in result.recommended {
    rootstocks.has(rootstock) and is_within_limits(rootstock, needs.soil, needs.grape)
  }

  claim every rootstock in rootstocks {
    if is_within_limits(rootstock, needs.soil, needs.grape) { result.recommended.has(rootstock) }
  }

  var recommended = rootstocks.filter(rootstock => needs.allows(rootstock))
  recommended.sort_by(rootstock => needs.drawbacks(rootstock))
  Screening {
    needs,
    recommended,
    ruled_out: rootstocks.filter(rootstock => not needs.allows(rootstock)),
  }
}

// The weightiest drawback comes first. The sort is stable, so the nursery's order settles a tie.
fn Needs.drawbacks(self, rootstock: Rootstock) -> (Bool, Bool, Int, Bool) {
  (
    @graft(rootstock) is not :good,
    is_near(@soil.active_lime, rootstock.active_lime)
      or (@soil.total_lime is some(total) and is_near(total, rootstock.total_lime))
      or (@soil.ipc is some(index) and is_near(index, rootstock.ipc)),
    (rootstock.vigour.level - @vigour.level).abs(),
    rootstock.drought == @soil.drought,
  )
}

// Lime varies across a plot, so a sample that's over four fifths of a limit leaves little in hand.
fn is_near(measured: Figure, limit: Figure) -> Bool {
  i128(measured.units) * 5 > i128(limit.units) * 4
}

// Says how the rootstock stands against a limit, whether it passes or not.
fn Needs.explain(self, rootstock: Rootstock, limit: Limit) -> Text {
  match limit {
    :active_lime => explain_lime(limit, @soil.active_lime, rootstock.active_lime, "%")
    :total_lime => explain_lime(limit, @soil.total_lime, rootstock.total_lime, "%")
    :ipc => explain_lime(limit, @soil.ipc, rootstock.ipc, "")
    :drought => {
      (risk, most) = (@soil.drought, rootstock.drought)
      relation = if risk.level > most.level {
        "over"
      } else if risk == most {
        "at"
      } else {
        "within"
      }

      "{risk.name} drought risk is {relation} its limit of {most.name}"
    }
    :graft => match @graft(rootstock) {
      :good => "grafts well with {@grape.name}"
      :fair => "grafts only fairly with {@grape.name}"
      :incompatible => "incompatible with {@grape.name}"
      :untried => "no record of a graft with {@grape.name}"
    }
  }
}

fn explain_lime(limit: Limit, measured: Figure?, most: Figure, unit: Str) -> Text {
  figure = measured else return "{limit.title} wasn't given, so isn't checked"
  relation = if figure > most { "over" } else if is_near(figure, most) { "near" } else { "within" }
  "{limit.title} {number_text(figure)}{unit} is {relation} its limit of {number_text(most)}{unit}"
}

// The reasons for a recommendation, or else each limit that rules the rootstock out.
pub fn Needs.reasons(self, rootstock: Rootstock) -> List<Text> {
  broken = @broken_limits(rootstock)
  if not broken.is_empty() { return broken.map(limit => @explain(rootstock, limit)) }

  wish = if rootstock.vigour == @vigour { "as wanted" } else { "where {@vigour.name} is wanted" }
  Limit.all.map(limit => @explain(rootstock, limit)) + ["{rootstock.vigour.name} vigour, {wish}"]
}

pub fn Needs.broken_limits(self, rootstock: Rootstock) -> List<Limit> {
  Limit.all.filter(limit => @breaks(rootstock, limit))
}
