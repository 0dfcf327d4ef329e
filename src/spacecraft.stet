// The routes that declare a spacecraft and show it.
import error
import json { Json }
import server/http { Created, Reply, Request, Response }
import server/verbs { Verbs }
import ./roles { BoardMember }
import ./state { database, Spacecraft }
import ./values { Label, SentValues, ShownValues, UploadLimit }

pub fn add_routes(edit router: http.Router<Text>) { router.write("POST /spacecraft", declare) }

data SpacecraftView is Json { name: Text, upload_limit: Int, values: ShownValues }

fn view(name: Str, craft: Spacecraft) -> SpacecraftView {
  SpacecraftView { name, upload_limit: craft.upload_limit, values: values.show(craft.values) }
}

data NewSpacecraft is Json { name: Label, upload_limit: UploadLimit, values: SentValues }

fn declare(by: BoardMember, request: Request, new: NewSpacecraft) -> Response {
  craft = Spacecraft { upload_limit: new.upload_limit, values: new.values }
  database.write(request, by.caller, (state, _) => {
    if state.spacecraft.has(new.name) {
      fail error.conflict("a spacecraft already has that name", code: "taken")
    }

    state.spacecraft.insert(new.name, craft)
    Created(view(new.name, craft)).respond()
  })
}
