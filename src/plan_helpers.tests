// What the tests of both planners share. The scores are put together here without their code.
import ./geometry { Triangle }
import ./plan { Scores }
import ./print { Print }
import ./rosette { Rosette, swatch_for }

pub const night_garden: Str = embed "../prints/night-garden.print"

pub fn rosette_of(print: Print, piece: Triangle) -> Rosette { Rosette(swatch_for(print, 1), piece) }

pub fn scores_after(earlier: [Rosette], rosette: Rosette) -> Scores {
  novelty = earlier.map(other => other.difference(rosette)).min() else 1.0
  Scores { contrast: rosette.contrast, variety: rosette.variety, novelty }
}

pub fn product(scores: Scores) -> F64 { scores.contrast * scores.variety * scores.novelty }
