import keys
import server/scenarios { anonymous }
import ./scenes { admin, try_login, with_server }

with scenarios
with Keys, keys.KeyChecks = scenes.fake_keys()

test "an empty chain's head is number 0, and only those who have logged in see it" {
  with_server(() => {
    expect anonymous().get("/head").status() == 401
    expect try_login("admin", "a wrong password").status() == 401
    head = admin().get("/head")
    expect head.int_at("seq") == 0 and head.text_at("hash") == "0".repeat(64)
  })
}
