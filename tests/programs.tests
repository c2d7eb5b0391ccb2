// Chooses among the kinds of random program.
import random { Rng }
import ./generate { random_program }
import ./model { Program }
import ./trades { trading_program }
import ./wild { wild_program }

pub type Kind = ordinary | wild | trading

pub fn Kind.program(self, edit rng: Rng) -> Program {
  match self {
    :ordinary => random_program(edit rng)
    :wild => wild_program(edit rng)
    :trading => trading_program(edit rng)
  }
}

// Half are ordinary, and a quarter are of each other kind.
pub const usual_mix: List<Kind> = [:wild, :trading, :ordinary, :ordinary]

pub fn any_program(edit rng: Rng) -> Program {
  usual_mix[rng.below(usual_mix.size)].program(edit rng)
}
