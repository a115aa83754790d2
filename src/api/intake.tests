// What a group ate, and where a pile's feed went.
import keys
import server/scenarios
import ../barn {
  admin, discard, drop, fields, leave, load, march, pass_days, report, test_moisture, today,
  yesterday,
}
import ../scenes { with_barn, with_milkers }
import ../units { Kg }

with scenarios, Keys, keys.KeyChecks = barn.test_keys()

test "a group ate what was dropped less what it left, which is set beside its ration" {
  with_barn(() => {
    report([load(today, "north", 3000), load(today, "soy-bin", 1000), drop(today, "milkers", 3600)])
    path = "/groups/milkers/intake/{today}"
    expect fields(admin().get(path), "dropped_kg dropped_dry_kg ration_dry_kg eaten_dry_kg")
      == "3600.000 1800.000 1600.000 null"

    expect leave("milkers", today, 3601).text_at("code") == "more_than_dropped"
    for kg in [Kg(3600), 360] { expect leave("milkers", today, kg).status() == 204 }
    ate = admin().get(path)
    expect fields(ate, "eaten_dry_kg eaten_dry_kg_per_cow percent_of_ration")
      == "1620.000 16.200 101.25"

    columns = "pile dropped_kg eaten_dry_kg ration_dry_kg over_ration_dry_kg"
    expect fields(ate, columns, "lines.0.") == `"north" 2700.000 972.000 1200.000 -228.000`
    expect fields(ate, columns, "lines.1.") == `"soy-bin" 900.000 648.000 400.000 248.000`
  })
}

test "carried feed keeps the moisture of the day that it was loaded, even if that's tested late" {
  with_barn(() => {
    report([load(yesterday, "north", 100), load(today, "north", 200), drop(today, "heifers", 300)])
    path = "/groups/heifers/intake/{today}"
    expect admin().get(path).json_at("dropped_dry_kg") == "120.000"
    _ = test_moisture("north", today, 75)
    expect admin().get(path).json_at("dropped_dry_kg") == "90.000"
    _ = test_moisture("north", yesterday, 70)
    expect admin().get(path).json_at("dropped_dry_kg") == "80.000"
  })
}

test "another group's feed that came in the wagon shows in what was eaten" {
  with_barn(() => {
    report([load(today, "soy-bin", 100), drop(today, "milkers", 90), load(today, "north", 240)])
    report([drop(today, "heifers", 250)])
    expect fields(
      admin().get("/groups/heifers/intake/{today}"),
      "pile dropped_dry_kg ration_dry_kg was_forbidden",
      "lines.1.",
    ) == `"soy-bin" 8.000 0.000 true`
  })
}

test "a day with no cows, ration or feed has nothing to compare" {
  with_barn(() => {
    expect leave("heifers", "2027-01-01", 0).status() == 204
    ate = admin().get("/groups/heifers/intake/2027-01-01")
    expect fields(ate, "eaten_dry_kg eaten_dry_kg_per_cow percent_of_ration lines")
      == "0.000 null null []"
  })
}

test "one day's feed from a pile is followed into later loads and other groups" {
  with_barn(() => {
    report([load(yesterday, "north", 1000), drop(yesterday, "milkers", 900)])
    report([load(today, "north", 300), drop(today, "heifers", 240), discard(today, 120)])

    traced = admin().get("/piles/north/trace?from={yesterday}&to={yesterday}")
    expect fields(traced, "loaded_kg discarded_kg aboard_kg") == "1000.000 30.000 10.000"
    expect fields(traced, "0.group 0.kg 0.first_day 1.group 1.kg", "dropped.")
      == `"heifers" 60.000 "2027-03-01" "milkers" 900.000`
    expect admin().get("/piles/north/trace?from={today}&to={yesterday}").status() == 400
  })
}

test "a trace gives the first and last days on which a group had the feed" {
  with_milkers([("north", 12)], () => {
    report([load(today, "north", 1000), drop(today, "milkers", 600)])
    pass_days(2)
    report([drop(march(3), "milkers", 300), discard(march(3), 60)])

    traced = admin().get("/piles/north/trace?from={march(1)}&to={march(1)}")
    expect traced.json_at("dropped")
      == `[{"group":"milkers","kg":900.000,"first_day":"2027-03-01","last_day":"2027-03-03"}]`
    expect fields(traced, "discarded_kg aboard_kg") == "60.000 40.000"

    refused = admin().get("/piles/north/trace?from={march(2)}&to={march(1)}")
    expect refused.status() == 400 and refused.text_at("code") == "bad_period"
  })
}
