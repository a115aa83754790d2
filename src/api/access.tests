// Who may do what.
import keys
import server/access_test { Customer }
import server/scenarios { anonymous }
import server/test_db
import ../barn {
  admin, body, changeover, corn_range, discard, drop, forbid, hire, issue, leave, load,
  moisture_range, open_pile, ration, report, set_step, test_moisture, today, tomorrow,
}
import ../main { with_server }
import ../scenes { with_barn }

with scenarios, Keys, keys.KeyChecks = barn.test_keys()

test "only the manager hands out tokens, and can end them" {
  with_server(() => {
    ann = hire("ann", "nutritionist")
    expect ann.get("/ingredients").status() == 200
    expect anonymous().get("/ingredients").status() == 401
    expect ann.put("/accounts/ann", `{"role":"manager"}`).status() == 403

    ann_again = hire("ann", "worker")
    expect ann.get("/ingredients").status() == 401
    expect admin().delete("/accounts/ann").status() == 204
    expect ann_again.get("/ingredients").status() == 401
  })
}

test "only the nutritionist changes a ration or a ban, and the robot enters no measurements" {
  with_barn(() => {
    for (role, status) in [("robot", 403), ("worker", 403), ("nutritionist", 204)] {
      client = hire(role, role)
      expect client.put("/groups/heifers/rations/2027-03-01", ration([("north", 9)])).status()
        == status
      expect client.put("/groups/milkers/forbidden/soy", "").status() == status
      expect client.delete("/groups/heifers/forbidden/soy").status() == status

      entered = client.put("/piles/north/moisture/2027-03-01", body("'moisture_percent':61"))
      expect entered.status() == if role == "robot" { 403 } else { 204 }
    }
  })
}

fn hire_crew(name: Str) -> Customer {
  [nutritionist, worker, robot] = ["nutritionist", "worker", "robot"].map(
    role => hire("{name}-{role}", role)
  ) else panic("there are three")
  _ = nutritionist.put("/groups/milkers/rations/{today}", ration([("north", 11), ("soy-bin", 3)]))
  _ = test_moisture("north", today, 61)
  _ = worker.put("/piles/north/stock/{today}", body("'kg':90000"))
  _ = nutritionist.put(corn_range, moisture_range(0, 99))
  _ = nutritionist.put("/piles/north/step", body("'kg':10"))
  _ = nutritionist.delete("/piles/north/step")
  set_step("north", 20)
  _ = open_pile("{name}-pile", "corn", 100_000, 70)
  _ = nutritionist.put("/piles/north/changeover", changeover("{name}-pile", tomorrow, 4))
  _ = nutritionist.delete("/groups/heifers/forbidden/soy")
  forbid("heifers", ["soy"])
  after = worker.get("/piles/north/moisture?limit=1").text_at("next")
  _ = worker.get("/piles/north/moisture?after={after}")
  _ = issue(today)
  report([load(today, "north", 100), drop(today, "milkers", 50), discard(today, 10)])
  _ = leave("milkers", today, 1)
  _ = worker.put("/piles/north/empty", "")
  Customer {
    people: [nutritionist, worker, robot],
    staff: [admin()],
    staff_only: ["/accounts/*"],
    never_changes: [
      ([worker, robot], "select * from ration"),
      ([worker, robot], "select * from ration_line"),
      ([worker, robot], "select * from ban"),
      ([worker, robot], "select * from lifted_ban"),
      ([worker, robot], "select * from past_ban"),
      ([worker, robot], "select * from moisture_range"),
      ([worker, robot], "select * from pile_step"),
      (
        [worker, robot],
        "select pile, set_on, ended_on, successor, first_day, days from changeover",
      ),
      ([nutritionist, worker], "select * from report"),
    ],
    refused: [(robot, "POST PUT DELETE /* except /reports/* /sheets/*")],
  }
}

// This finds the routes for itself, so it also covers any that are added.
test "no route lets a role change what isn't theirs to change" {
  set_time_limit(5m)
  access_test.run(with_barn, hire_crew, [:shared("/*")], read_rows: test_db.rows)
}
