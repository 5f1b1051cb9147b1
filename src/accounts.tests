import server/scenarios { Reply, anonymous, count_writes_containing, stored_rows }
import ./main
import ./scenes {
  credentials, kill_and_restart, new_session, new_trainer, password_of, refusal, with_server,
}

test "a trainer's account outlasts a crash, and keeps its name" with scenarios {
  with_server(() => {
    tess = new_trainer("tess")
    kill_and_restart()
    expect new_session("tess").id == tess.id
    expect anonymous().post("/trainers", credentials("tess")).status() == 409
  })
}

test "logging out ends one session, and leaves the client's other one" with scenarios {
  with_server(() => {
    first = new_trainer("tess").new_client("a")
    second = new_session("a")
    expect first.api.post("/logout", "").status() == 204
    for _ in 0..2 {
      expect first.api.get("/me").status() == 401 and second.api.get("/me").status() == 200
      kill_and_restart()
    }
  })
}

// `key` is JSON.
fn try_signing_up(key: Str?, name: Str = "tess") -> Reply {
  field = key.map(it => ",\"key\":{it}") else ""
  anonymous()
    .post("/trainers", "\{\"name\":\"{name}\",\"password\":\"{password_of(name)}\"{field}}")
}

test "with a trainer key, only those who have it become trainers" with scenarios {
  scenarios.run(main.main, settings: ["TRAINER_KEY=open-sesame-please"], () => {
    expect refusal(try_signing_up(none)) == "403 bad_key"
    for wrong in [
      `"open-sesame"`,
      `"OPEN-SESAME-PLEASE"`,
      `"open-sesame-please "`,
      `""`,
      "7",
      "null",
    ] {
      expect refusal(try_signing_up(wrong)) == "403 bad_key"
    }

    expect stored_rows("practices").is_empty()
    expect try_signing_up(`"open-sesame-please"`).status() == 201
    expect refusal(try_signing_up(none)) == "403 bad_key"  // and not 409, though the name is taken

    tess = new_session("tess")
    _ = tess.new_client("ann")
    expect tess.outline() == "/ ann" and count_writes_containing("open-sesame-please") == 0
  })
}

test "without a trainer key, sign-up is open" with scenarios {
  with_server(() => expect try_signing_up(each(none, some(`"anything"`))).status() == 201)
}
