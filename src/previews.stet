// What would happen if a leader declared a feud, as far as the treaties that they can see tell.
import json { Json }
import server/db
import server/http
import server/rate
import server/verbs { Verbs }
import ./access { Caller, ReadingLeader }
import ./chronicle { Entry }
import ./declarations
import ./guilds
import ./outcome
import ./sides
import ./treaties
import ./waiting

// A cascade can reach every guild in the game, and so can each open feud. So it gets more room than
// other requests.
pub fn add_routes(edit router: http.Router<Caller>) {
  router.with(
    http.Options { cpu: 30s, memory: 3 << 30, time_limit: 2m },
    group => group.read("GET /preview", preview),
  )
}

const leader_previews = rate.Rate { name: "leader_previews", n: 60, per: 1m, burst: 10 }

data Target is http.Query { defender_id: Int }
data Preview is Json { attackers: List<Int>, defenders: List<Int>, chronicle: List<Entry> }

fn preview(leader: ReadingLeader, request: http.Request, target: Target) -> http.Response {
  rate.enforce(leader_previews, "{leader.guild_id}")
  http.json(200, waiting.wait_in(:previews, () => work_out(leader, request, target.defender_id)))
}

// Returns the preview's JSON, since writing that is a large part of the work.
//
// The cascade runs between two short snapshots, so it holds no connection. Guilds are never renamed
// or deleted, so the second one agrees with the first.
fn work_out(leader: ReadingLeader, request: http.Request, defender: Int) -> Text {
  attacker = leader.guild_id
  (open, pledges) = db.snapshot(tx => {
    guilds.check_defender(edit tx, attacker, defender)
    declarations.check_apart(edit tx, attacker, defender)
    (sides.open_now(edit tx), treaties.in_force(edit tx, access.treaties_known_to(leader)))
  })

  foreseen = request.compute(() => outcome.foresee(pledges, open, attacker, defender))
  names = db.snapshot(tx => guilds.names(edit tx, foreseen.guilds_involved()))
  request.compute(() => json.encode(Preview {
    attackers: foreseen.guilds_on(:attackers),
    defenders: foreseen.guilds_on(:defenders),
    chronicle: chronicle.write(foreseen, names),
  }))
}
