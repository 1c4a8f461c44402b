// The game can end any feud. That's apart from endings.stet, so that package.stet can still keep
// the leaders' writes there from skipping their line.
import error
import json { Json }
import server/db { Tx }
import server/http { Staff }
import server/verbs { Verbs }
import ./access { Caller }
import ./cascade { Side }
import ./endings
import ./feuds { FeudAndSides }

pub fn add_routes(edit router: http.Router<Caller>) { router.change("POST /feuds/:id/end", rule) }

// `winner` may be null, but has to be sent, since a ruling can't be corrected.
data Ruling is Json { winner: Side?? }

fn rule(game: Staff<Caller>, edit tx: Tx, id: Int, ruling: Ruling) -> FeudAndSides {
  winner = error.check_field("winner", ruling.winner, "is needed")
  rows = access.feuds_for_game(game)
  endings.end(edit tx, rows, error.found(endings.lock_open(edit tx, rows, id)), :ruling, winner)
}
