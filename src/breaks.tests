// A client who comes back from a break goes back to their old circle.
import server/scenarios { stored_rows }
import ./scenes { new_trainer, with_server }

test "a break is kept until the client is back, or their account is deleted" with scenarios {
  with_server(() => {
    tess = new_trainer("tess")
    [.., d] = tess.new_circle(1, "a b c d") else panic("there are four")
    tess.set_active(tess.new_client("e"), false)
    expect stored_rows("breaks").is_empty()

    tess.set_active(d, false)
    kept = stored_rows("breaks").map(row => row.value)
    tess.set_active(d, false)
    expect kept.size == 1 and stored_rows("breaks").map(row => row.value) == kept

    match each("back", "dismissed", "leaves") {
      "back" => tess.set_active(d, true)
      "dismissed" => tess.dismiss(d)
      else => d.leave("d")
    }

    expect stored_rows("breaks").is_empty()
  })
}
