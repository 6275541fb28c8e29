const alloy = Metal {
  density: 2000.0,
  latent_heat: 400_000.0,
  solidus: 550.0,
  liquidus: 600.0,
  solid: Phase { specific_heat: 900.0, conductivity: 160.0 },
  liquid: Phase { specific_heat: 1100.0, conductivity: 80.0 },
}

const pure = Metal { ..alloy, solidus: 600.0 }
const sand = MoldMaterial { density: 1500.0, specific_heat: 1000.0, conductivity: 0.7 }

type Degrees = Int where -273 <= it <= 2000

test "a temperature comes back from its enthalpy" (degrees: Degrees) {
  for material in [Material.metal(alloy), Material.metal(pure), Material.mold(sand)] {
    expect material.temperature(material.enthalpy(F64(degrees))).is_near(F64(degrees), 1e-9)
  }
}

test "freezing gives up the latent heat as well as the sensible heat" {
  per_kilogram = 100.0 * 1100.0 + 50.0 * 1000.0 + 400_000.0 + 50.0 * 900.0
  expect alloy.enthalpy(700.0) - alloy.enthalpy(500.0) == 2000.0 * per_kilogram
}

test "an alloy freezes evenly between its liquidus and its solidus" {
  fractions = [500.0, 550.0, 575.0, 600.0, 700.0].map(t => alloy.liquid_fraction(alloy.enthalpy(t)))
  expect fractions == [0.0, 0.0, 0.5, 1.0, 1.0]
  expect Material.metal(alloy).conductivity(alloy.enthalpy(562.5), 20.0) == 140.0
}

test "a pure metal stays at its melting point while it freezes" {
  quarter = 2000.0 * 100_000.0
  expect pure.temperature(quarter) == 600.0
  expect pure.liquid_fraction(quarter) == 0.25
  expect pure.conductivity(quarter, 599.0) == 160.0 and pure.conductivity(quarter, 601.0) == 80.0
  expect pure.liquid_fraction(pure.enthalpy(600.0)) == 1.0
}

test "a metal's conductivity doesn't jump as a cell or its neighbor passes a corner of the curve" {
  metal = each(pure, alloy)
  enthalpy = each(0.0, metal.melted_enthalpy() / 2.0, metal.melted_enthalpy())
  facing = each(20.0, 550.0, 600.0, 700.0)
  nudged = metal.conductivity(enthalpy + each(-1.0, 0.0, 1.0), facing + each(-1e-6, 0.0, 1e-6))
  expect nudged.is_near(metal.conductivity(enthalpy, facing), 1e-3)
}
