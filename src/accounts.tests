import server/scenarios { anonymous, kill, start }
import ./scenes { credentials, new_session, new_trainer, with_server }

test "a trainer's account outlasts a crash, and keeps its name" with scenarios {
  with_server(() => {
    tess = new_trainer("tess")
    kill()
    start([])
    expect new_session("tess").id == tess.id
    expect anonymous().post("/trainers", credentials("tess")).status() == 409
  })
}
