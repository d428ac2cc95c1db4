import keys
import server/scenarios { anonymous }
import ./scene { add_person, staff, test_keys, with_server }

with scenarios
with Keys, keys.KeyChecks = test_keys()

test "only staff hand out tokens, and a new token ends the last one" {
  with_server(() => {
    ann = add_person("ann")
    path = "/accounts/{ann.id}/token"
    expect anonymous().post(path, "").status() == 401
    expect ann.client.post(path, "").status() == 403
    expect add_person("bea", "buyer").client.post(path, "").status() == 403
    expect add_person("sam", "staff").client.post(path, "").status() == 201
    expect ann.client.post(path, "").status() == 401
    expect staff().post("/accounts/99/token", "").status() == 404
  })
}

test "the first account's only token is ADMIN_TOKEN, so it can't be given another" {
  with_server(() => {
    reply = add_person("sam", "staff").client.post("/accounts/1/token", "")
    expect reply.status() == 409 and reply.text_at("code") == "token_is_setting"
    expect staff().get("/orders").status() == 200
  })
}
