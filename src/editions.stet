// The routes for editions.
import json { Json }
import server/http { Created, Reply, Request, Response }
import server/verbs { Verbs }
import ./access { Chair }
import ./layouts { Layout }
import ./state { database, Edition, Title }

pub fn add_routes(edit router: http.Router<Text>) { router.write("POST /editions", create) }

data NewEdition is Json { title: Title, layout: Layout }
data EditionSummary is Json { id: Text, title: Text }

fn create(chair: Chair, request: Request, new: NewEdition) -> Response {
  database.write(request, chair, (state, tx) => {
    id = tx.new_id()
    state.editions.insert(id, Edition { title: new.title, layout: new.layout })
    Created(EditionSummary { id, title: new.title }).respond()
  })
}
