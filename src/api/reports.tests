// The robot's reports, and the wagon.
import keys
import server/scenarios
import ../barn { admin, discard, drop, hire, load, report, today, yesterday }
import ../scenes { with_barn }
import ../units { Kg }

with scenarios, Keys, keys.KeyChecks = barn.test_keys()

test "the wagon accounts for every kilogram, and carries its mix overnight" {
  with_barn(() => {
    report([load(yesterday, "north", 750), load(yesterday, "soy-bin", 250)])
    report([drop(yesterday, "milkers", 900), load(today, "north", 400), discard(today, 250)])

    shown = admin().get("/wagon")
    expect ["loaded", "dropped", "discarded", "aboard"].map(what => shown.json_at("{what}_kg"))
      == ["1400.000", "900.000", "250.000", "250.000"]
    expect [0, 1, 2].map(i => shown.json_at("lots.{i}")) == [
      `{"pile":"north","loaded_on":"2027-02-28","kg":37.500}`,
      `{"pile":"soy-bin","loaded_on":"2027-02-28","kg":12.500}`,
      `{"pile":"north","loaded_on":"2027-03-01","kg":200.000}`,
    ]
  })
}

test "a refused report changes nothing, and leaves its number free" {
  with_barn(() => {
    report([load(today, "north", 100)])
    before = admin().get("/wagon").body
    for (number, sent, code) in [
      (1, load(today, "north", 101), "number_used"),
      (0, load(today, "north", 1), "out_of_order"),
      (3, load(today, "north", 1), "out_of_order"),
      (2, load(today, "south", 1), "unknown_pile"),
      (2, load("2027-01-31", "north", 1), "not_open"),
      (2, load("2027-03-03", "north", 1), "future_day"),
      (2, drop(today, "goats", 1), "unknown_group"),
      (2, drop(today, "milkers", 101), "not_enough_aboard"),
      (2, discard(today, 101), "not_enough_aboard"),
    ] {
      expect admin().put("/reports/{number}", sent).text_at("code") == code
    }

    for kg in [Kg(-1), 0, 100_001] {
      expect admin().put("/reports/2", load(today, "north", kg)).status() == 400
    }

    for role in ["worker", "nutritionist"] {
      client = hire(role, role)
      for sent in [load(today, "north", 1), drop(today, "milkers", 1), discard(today, 1)] {
        expect client.put("/reports/2", sent).status() == 403
      }
    }

    expect admin().get("/wagon").body == before
  })
}

test "a report that's sent again after any failure counts once" {
  set_time_limit(5m)
  with_barn(() => {
    report([load(today, "north", 100)])
    sent = drop(today, "milkers", 30)
    _ = simulate(() => admin().put("/reports/2", sent))
    expect admin().put("/reports/2", sent).status() == 200
    expect admin().get("/wagon").json_at("aboard_kg") == "70.000"
  })
}
