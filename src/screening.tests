fn screened(grape: Str, soil: Soil, vigour: Vigour = :medium) -> Screening {
  sample = tables.sample()
  screen(sample.rootstocks, Needs {
    soil,
    grape: sample.grape(grape) else panic("no such grape"),
    vigour,
  })
}

fn names(screening: Screening) -> List<Text> {
  screening.recommended.map(rootstock => rootstock.name)
}

fn reasons_for(name: Str, screening: Screening) -> List<Text> {
  screening.needs.reasons(
    screening.all().first_where(rootstock => rootstock.name == name) else panic("no such rootstock")
  )
}

test "a soil at a limit passes, and one just over it doesn't" {
  at_limits = Soil { active_lime: 17, total_lime: 35, ipc: 30, drought: :moderate }
  expect names(screened("Chardonnay", at_limits)).has("SO4")

  over = each(
    Soil { ..at_limits, active_lime: 17.01 },
    Soil { ..at_limits, total_lime: 35.01 },
    Soil { ..at_limits, ipc: 30.01 },
    Soil { ..at_limits, drought: :high },
  )
  expect not names(screened("Chardonnay", over)).has("SO4")
}

test "a graft that fails or is untried rules out a rootstock that suits the soil" {
  arid = Soil { active_lime: 5, drought: :severe }
  expect names(screened("Grenache", arid)) == ["110 R", "140 Ru"]
  expect names(screened("Syrah", arid)) == ["140 Ru"]
  expect reasons_for("110 R", screened("Syrah", arid)) == ["incompatible with Syrah"]

  chalk = screened("Chenin", Soil { active_lime: 30, drought: :high })
  expect names(chalk).is_empty()
  expect reasons_for("333 EM", chalk) == ["no record of a graft with Chenin"]
}

test "a good graft counts most, then lime in hand, then vigour" {
  soil = Soil { active_lime: 19, drought: :moderate }
  expect names(screened("Pinot Noir", soil, :low))
    == ["161-49 C", "Fercal", "333 EM", "420 A", "41 B", "140 Ru"]
}

test "each merit outweighs all those after it, and the table's order settles a tie" {
  // The soil's lime is at exactly four fifths of each of these limits.
  soil = Soil { active_lime: 20, total_lime: 40, ipc: 80, drought: :moderate }
  best = Rootstock {
    name: "best",
    active_lime: 25,
    total_lime: 50,
    ipc: 100,
    drought: :high,
    vigour: :low,
  }

  near_lime = each(
    Rootstock { ..best, active_lime: 24.99 },
    Rootstock { ..best, total_lime: 49.99 },
    Rootstock { ..best, ipc: 99.99 },
  )
  ranked: List<Rootstock> = [
    best,
    Rootstock { ..best, name: "as good" },
    Rootstock { ..best, name: "thirsty", drought: :moderate },
    Rootstock { ..best, name: "strong", vigour: :medium },
    Rootstock { ..best, name: "stronger and thirsty", vigour: :high, drought: :moderate },
    Rootstock { ..near_lime, name: "near its lime" },
    Rootstock { ..near_lime, name: "all three", vigour: :high, drought: :moderate },
    Rootstock { ..best, name: "fair" },
  ]

  var grape = Grape { name: "Syrah", grafts: Map.of(ranked, known => (known.name, Graft.good)) }
  grape.grafts["fair"] = :fair
  listed = ranked[2..].reversed() + ranked[..2]
  expect screen(listed, Needs { soil, grape, vigour: :low }).recommended == ranked
}

test "the reasons give each figure beside its limit" {
  screening = screened("Merlot", Soil { active_lime: 22.5, ipc: 45, drought: :moderate })
  expect reasons_for("161-49 C", screening) == [
    "active lime 22.5% is near its limit of 25%",
    "total lime wasn't given, so isn't checked",
    "IPC 45 is within its limit of 60",
    "moderate drought risk is at its limit of moderate",
    "grafts well with Merlot",
    "medium vigour, as wanted",
  ]
  expect reasons_for("3309 C", screening) == [
    "active lime 22.5% is over its limit of 11%",
    "IPC 45 is over its limit of 10",
    "moderate drought risk is over its limit of low",
  ]
}
