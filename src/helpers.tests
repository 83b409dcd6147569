import keys
import server/scenarios
import ./scene { add_box, hire, seller, with_server, with_token }

with scenarios
with Keys, keys.KeyChecks = scene.fake_keys()

test "a helper can look, but can't record things or manage helpers" {
  with_server(() => {
    (hal, tub) = (hire("hal"), add_box("tub"))
    expect hal.get("/things/{tub}").status() == 200
    expect hal.post("/things", `{"kind":"container","label":"bag"}`).status() == 403
    expect hal.patch("/things/{tub}", `{"label":"mine"}`).status() == 403
    expect hal.post("/helpers", `{"name":"friend"}`).status() == 403
    expect hal.get("/helpers").status() == 403 and hal.delete("/helpers/1").status() == 403
  })
}

test "a token that was never issued, or whose helper was dismissed, doesn't work" {
  with_server(() => {
    (hal, ida) = (hire("hal"), hire("ida"))
    expect with_token("stranger", "a guess at a token").get("/things").status() == 401

    id = seller().get("/helpers").int_at("items.0.id")
    expect seller().delete("/helpers/{id}").status() == 204
    expect hal.get("/things").status() == 401 and ida.get("/things").status() == 200
  })
}

test "a helper's name has no space at either end" {
  with_server(() => {
    expect seller().post("/helpers", `{"name":"Hal "}`).status() == 400
    expect seller().post("/helpers", `{"name":"Hal Jones"}`).status() == 201
  })
}

test "a 400, a 401, a 403 and a 404 each have an error and no code" {
  with_server(() => {
    replies = [
      seller().post("/things", `{}`),
      with_token("stranger", "a guess at a token").get("/things"),
      hire("hal").get("/helpers"),
      seller().get("/things/99"),
    ]
    expect replies.map(reply => reply.status()) == [400, 401, 403, 404]
    expect replies[0].text_at("field") == "kind"
    for reply in replies {
      expect not reply.text_at("error").is_empty() and not reply.body.contains(`"code"`)
    }
  })
}
