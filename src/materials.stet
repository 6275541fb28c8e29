// How enthalpy, in joules per cubic meter, gives a cell's temperature and liquid fraction.
import ./quantities { Celsius, NonNegative, Positive, ProperFraction }

pub data Phase { specific_heat: Positive, conductivity: Positive }

// A pure metal has its solidus equal to its liquidus.
pub data Metal {
  density: Positive,
  latent_heat: Positive,
  solidus: Celsius,
  liquidus: Celsius,
  solid: Phase,
  liquid: Phase,
  shrinkage: ProperFraction = 0.0,  // The share of its volume that liquid loses on freezing.
} where solidus <= liquidus, "has its solidus above its liquidus"

// Anything that never melts: sand, a chill or an insulating sleeve.
pub data MoldMaterial {
  density: Positive,
  specific_heat: Positive,
  conductivity: Positive,
  contact_resistance: NonNegative = 0.0,  // This applies where it touches the metal.
}

pub type Material = metal(Metal) | mold(MoldMaterial)

// A metal's enthalpy is 0 when it has just frozen, and this when it has just melted.
pub fn Metal.melted_enthalpy(self) -> F64 {
  mean_specific_heat = (@solid.specific_heat + @liquid.specific_heat) / 2.0
  @density * (@latent_heat + mean_specific_heat * (@liquidus - @solidus))
}

pub fn Metal.liquid_fraction(self, enthalpy: F64) -> F64 {
  (enthalpy / @melted_enthalpy()).clamp(0.0, 1.0)
}

fn Metal.temperature(self, enthalpy: F64) -> F64 {
  melted = @melted_enthalpy()
  if enthalpy <= 0.0 {
    return @solidus + enthalpy / (@density * @solid.specific_heat)
  }

  if enthalpy < melted { return @solidus + (@liquidus - @solidus) * enthalpy / melted }
  @liquidus + (enthalpy - melted) / (@density * @liquid.specific_heat)
}

// A pure metal that's exactly at its melting point is taken to be liquid.
fn Metal.enthalpy(self, temperature: F64) -> F64 {
  melted = @melted_enthalpy()
  if temperature >= @liquidus {
    return melted + @density * @liquid.specific_heat * (temperature - @liquidus)
  }

  if temperature > @solidus {
    return melted * (temperature - @solidus) / (@liquidus - @solidus)
  }

  @density * @solid.specific_heat * (temperature - @solidus)
}

pub fn Material.enthalpy(self, temperature: F64) -> F64 {
  match self {
    :metal(metal) => metal.enthalpy(temperature)
    :mold(_) => @heat_capacity() * temperature
  }
}

pub fn Material.temperature(self, enthalpy: F64) -> F64 {
  match self {
    :metal(metal) => metal.temperature(enthalpy)
    :mold(_) => enthalpy / @heat_capacity()
  }
}

pub fn Material.liquid_fraction(self, enthalpy: F64) -> F64 {
  match self {
    :metal(metal) => metal.liquid_fraction(enthalpy)
    :mold(_) => 0.0
  }
}

// The conductivity of the half of a cell that faces something at the temperature `facing`.
pub fn Material.conductivity(self, enthalpy: F64, facing: F64) -> F64 {
  match self {
    :metal(metal) => metal.conductivity(enthalpy, facing)
    :mold(mold) => mold.conductivity
  }
}

fn Metal.conductivity(self, enthalpy: F64, facing: F64) -> F64 {
  share = if @solidus == @liquidus {
    @sharp_liquid_share(@temperature(enthalpy), facing)
  } else {
    @liquid_fraction(enthalpy)
  }

  share * @liquid.conductivity + (1.0 - share) * @solid.conductivity
}

// Cells stay within rounding of a pure metal's melting point for a long time. If conductivity
// jumped there, rounding would make like cells freeze at different times. So it changes over this.
const blend_kelvins = 1.0

// A pure metal's front is sharp, with the solid on its cold side and the liquid on its hot side. So
// half of a cell conducts as liquid if it or what it faces is hot, unless it's colder than a front.
fn Metal.sharp_liquid_share(self, own: F64, facing: F64) -> F64 {
  hot = ((max(own, facing) - @liquidus) / blend_kelvins).clamp(0.0, 1.0)
  cold = ((@solidus - own) / blend_kelvins).clamp(0.0, 1.0)
  hot * (1.0 - cold)
}

// The enthalpy that warms the solid by one kelvin.
pub fn Material.heat_capacity(self) -> F64 {
  match self {
    :metal(metal) => metal.density * metal.solid.specific_heat
    :mold(mold) => mold.density * mold.specific_heat
  }
}

// A range of enthalpy over which the temperature is a straight line, and that line's slope.
pub data Segment { low: F64, high: F64, slope: F64 }

// At a corner of the curve, returns the segment that the cell is heading into.
pub fn Material.segment(self, enthalpy: F64, is_heating: Bool) -> Segment {
  infinity = F64.infinity()
  solid_slope = 1.0 / @heat_capacity()
  :metal(metal) = self else return Segment { low: -infinity, high: infinity, slope: solid_slope }
  melted = metal.melted_enthalpy()
  if enthalpy > melted or (is_heating and enthalpy == melted) {
    Segment {
      low: melted,
      high: infinity,
      slope: 1.0 / (metal.density * metal.liquid.specific_heat),
    }
  } else if enthalpy > 0.0 or (is_heating and enthalpy == 0.0) {
    Segment { low: 0.0, high: melted, slope: (metal.liquidus - metal.solidus) / melted }
  } else {
    Segment { low: -infinity, high: 0.0, slope: solid_slope }
  }
}
