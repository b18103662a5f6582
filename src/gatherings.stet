// The admin starts a gathering.
import json { Json }
import server/db { Tx }
import server/http { Created, Staff }
import server/verbs { Verbs }
import ./access
import ./names { Name }

pub fn add_routes(edit router: http.Router<Text>) { router.change("POST /gatherings", start) }

data NewGathering is Json { name: Name }
data Started is Json { id: Int }

fn start(admin: Staff<Text>, edit tx: Tx, new: NewGathering) -> Created<Started> {
  gathering = access.add_gathering(admin, edit tx, new.name)
  Created(Started { id: gathering.id.to_int() else panic("a gathering's id is a number") })
}
