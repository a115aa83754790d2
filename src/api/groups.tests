// Groups, with their head counts and rations.
import keys
import server/scenarios
import ../barn { admin, allow, count_cows, ration, set_ration }
import ../scenes { with_barn }

with scenarios, Keys, keys.KeyChecks = barn.test_keys()

test "a head count and a ration hold until the next" {
  with_barn(() => {
    count_cows("heifers", "2027-02-20", 12)
    for kg in [80, 8] {
      _ = set_ration("heifers", "2027-02-21", ration([("north", kg)]))
    }

    for (day, cows, kg) in [("19", 10, "10.000"), ("20", 12, "10.000"), ("21", 12, "8.000")] {
      plan = admin().get("/groups/heifers/plan/2027-02-{day}")
      expect plan.int_at("cows") == cows and plan.json_at("ration.lines.0.dry_kg_per_cow") == kg
    }

    expect admin().get("/groups/heifers/plan/2027-01-31").body
      == `{"cows":0,"ration":null,"forbidden":["soy"]}`
  })
}

test "a ration can't be empty, name a pile twice or hold what's forbidden" {
  with_barn(() => {
    for bad in [ration([]), ration([("north", 1), ("north", 2)]), ration([("north", 0)])] {
      expect set_ration("heifers", "2027-03-01", bad).status() == 400
    }

    soy = ration([("soy-bin", 1)])
    expect set_ration("heifers", "2027-03-01", soy).text_at("code") == "forbidden_ingredient"
    expect admin().put("/groups/heifers/forbidden/soya", "").text_at("code") == "unknown_ingredient"
    allow("heifers", "soy")
    expect set_ration("heifers", "2027-03-03", soy).text_at("code") == "future_day"
    expect set_ration("heifers", "2027-03-02", soy).status() == 204
  })
}
