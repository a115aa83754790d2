import server/db { Schema }
import server/scenarios { anonymous }
import server/test_db
import ./barn { admin, hire }

with scenarios, Keys, KeyChecks = barn.test_keys()

fn with_server(scene: fn()) { test_db.run(main, database.Migrations.steps, scene) }

// ## Accounts and ingredients

test "only the manager hands out tokens, and can end them" {
  with_server(() => {
    ann = hire("ann", "nutritionist")
    expect ann.get("/ingredients").status() == 200
    expect anonymous().get("/ingredients").status() == 401
    expect ann.put("/accounts/ann", `{"role":"manager"}`).status() == 403

    ann_again = hire("ann", "worker")
    expect ann.get("/ingredients").status() == 401
    expect admin().delete("/accounts/ann").status() == 204
    expect ann_again.get("/ingredients").status() == 401
  })
}

test "an ingredient is listed once, under one spelling" {
  with_server(() => {
    worker = hire("wes", "worker")
    for _ in 0..2 { expect worker.put("/ingredients/urea", "").status() == 204 }
    expect worker.put("/ingredients/Urea", "").status() == 404
    expect worker.get("/ingredients").json_at("items") == `[{"name":"urea"}]`
  })
}
