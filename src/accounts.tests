import keys
import server/scenarios { TestClient, anonymous }
import ./scene { add_person, staff, test_keys, with_server, with_token }

with scenarios
with Keys, keys.KeyChecks = test_keys()

test "only staff hand out tokens, and a new token ends the last one" {
  with_server(() => {
    ann = add_person("ann")
    path = "/accounts/{ann.id}/token"
    expect anonymous().post(path, "").status() == 401
    expect ann.client.post(path, "").status() == 403
    expect add_person("bea", "buyer").client.post(path, "").status() == 403
    expect add_person("sam", "staff").client.post(path, "").status() == 201
    expect ann.client.post(path, "").status() == 401
    expect staff().post("/accounts/99/token", "").status() == 404
  })
}

test "the first account's only token is ADMIN_TOKEN, so it can't be given another" {
  with_server(() => {
    reply = add_person("sam", "staff").client.post("/accounts/1/token", "")
    expect reply.status() == 409 and reply.text_at("code") == "token_is_setting"
    expect staff().get("/orders").status() == 200
  })
}

type AccountId = Int where 1 <= it <= 5
type Replacements = List<AccountId> where it.size <= 6

test "every account has exactly one token that works, which is its latest" (ids: Replacements) {
  with_server(() => {
    added = ["customer", "buyer", "staff", "staff"].map(role => add_person(role, role).client)
    var latest: List<TestClient> = [staff()] + added, ended = List<TestClient>()
    for id in ids {
      reply = latest[4].post("/accounts/{id}/token", "")
      expect reply.status() == 201 or id == 1
      if reply.status() == 201 {
        ended.push(replace(edit latest[id - 1], with_token("{id}", reply.text_at("token"))))
      }

      for client in latest { expect client.get("/orders").status() == 200 }
      for client in ended { expect client.get("/orders").status() == 401 }
    }
  })
}
