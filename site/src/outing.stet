// The page's state. It keeps only which river this is and the moves so far, and derives the rest.
import ./rules/channels { RiverNumber, generate }
import ./rules/gauging { Move, replay }
import ./rules/reach { Reach }

pub var reach = Reach.run
pub var number: RiverNumber = 1
var moves: List<Move> = []

pub live river = generate(@reach, @number)
pub live gauging = replay(@reach, @river, @moves)
