// The administrator's routes for entering the map.

import codec
import json { Json }
import server/auth
import server/http { Created, Reply, Request, Response }
import server/verbs { Verbs }
import ./access { Admin }
import ./mesh { Name }
import ./state { database }

pub fn add_routes(edit router: http.Router<Text>) { router.write("POST /radios", add_radio) }

data Named is Json { name: Name }

fn add_radio(admin: Admin, request: Request, radio: Named) -> Response {
  token = auth.new_token()
  database.write(request, admin, (state, _) => {
    state.mesh.add_radio(radio.name, codec.hex(token.hash))
    Created(radio).respond().with_token("token", token)
  })
}
