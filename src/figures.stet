import ./clock { Reading }
import ./money { Money }

// A clock's reading as it's shown. The first three are in minutes.
pub data Figures { water: Int, heat: Int, lost: Int, credit: Money }

pub fn Figures.new(reading: Reading) -> Figures {
  Reading { water, heat, lost, cents } = reading
  Figures { water, heat, lost, credit: Money.units(cents) }
}

pub spec fn Figures.reading(self) -> Reading {
  Reading { water: @water, heat: @heat, lost: @lost, cents: @credit.units }
}

pub fn total_credit(all: [Figures]) -> Money { Money.units(all.sum(it => it.credit.units)) }
