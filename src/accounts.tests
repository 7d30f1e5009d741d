import keys
import server/db { Schema }
import server/scenarios { anonymous }
import server/test_db
import server/two_worlds
import ./database { Migrations }
import ./main
import ./scenes { admin, with_server }

with scenarios
with Keys, keys.KeyChecks = scenes.test_keys()

test "only an admin hands out tokens, and a new token ends the last one" {
  with_server(() => {
    ann = scenes.add_account("ann", :duty_manager)
    expect ann.get("/reservoirs").status() == 200
    expect anonymous().get("/reservoirs").status() == 401
    expect ann.post("/accounts", `{"name":"bo","role":"admin"}`).status() == 403
    expect ann.post("/accounts/2/token", "").status() == 403
    expect admin().post("/accounts/2/token", "").status() == 201
    expect ann.get("/reservoirs").status() == 401
  })
}

test "someone who has left is shut out, but their name is kept" {
  with_server(() => {
    ann = scenes.add_account("ann", :duty_manager)
    expect ann.get("/accounts").status() == 403
    expect ann.delete("/accounts/2/token").status() == 403
    expect admin().delete("/accounts/2/token").status() == 204
    expect ann.get("/reservoirs").status() == 401
    expect admin().get("/accounts").json_at("items.1")
      == `{"id":2,"name":"ann","role":"duty_manager"}`
  })
}

test "replacing or revoking a token leaves everyone else's working" {
  with_server(() => {
    people = ["ann", "bo", "cy"].map(name => scenes.add_account(name, :viewer))
    expect admin().post("/accounts/3/token", "").status() == 201
    expect admin().delete("/accounts/3/token").status() == 204
    expect people.map(person => person.get("/reservoirs").status()) == [200, 401, 200]
  })
}

test "whoever's it is, a token stops working exactly when the reply says that it was ended" {
  with_server(() => {
    holders = [admin()] + Role.all.map(role => scenes.add_account("a {role}", role))
    boss = scenes.add_account("boss", :admin)
    is_replaced = each(true, false)
    for i, holder in holders {
      path = "/accounts/{i + 1}/token"
      reply = if is_replaced { boss.post(path, "") } else { boss.delete(path) }
      expect holder.get("/reservoirs").status() == if reply.status() < 300 { 401 } else { 200 }
    }
  })
}

test "ADMIN_TOKEN can't be revoked or replaced by a request" {
  with_server(() => {
    expect admin().delete("/accounts/1/token").status() == 409
    expect admin().post("/accounts/1/token", "").text_at("code") == "token_is_a_setting"
  })
}

test "a token that an older build stored for the first admin ends at the upgrade" {
  older_steps = Migrations.steps[..11]  // Those before "first_admin_has_no_stored_token".
  stored: Sql = "update account set token_hash = sha256('spare') where id = 1"
  test_db.run(main.main, older_steps, inserts: [stored], () => {
    expect anonymous().with_header("authorization", "Bearer spare").get("/accounts").status() == 401
    expect admin().get("/accounts").status() == 200
  })
}

test "only an admin can tell who has been given an account" {
  set_time_limit(10m)
  two_worlds.run(with_server, worlds => {
    hydrologist = scenes.add_account("hana", :hydrologist)
    _ = scenes.add_reservoir(hydrologist, "High Tarn")
    expect hydrologist.post("/zones", `{"name":"North","reservoir_ids":[1]}`).status() == 201
    _ = worlds.secretly(
      owner: admin(),
      outsiders: [hydrologist, anonymous()],
      () => admin().post("/accounts", `{"name":"dee","role":"duty_manager"}`),
    )
  })
}
