// The barn's today and tomorrow. A day that's mistyped into the future is refused where it comes
// in.
import error
import settings
import tzdata
import zone { Zone }
import ./units { Day }

pub fn zone_from_settings() -> Zone {
  settings.parsed<Zone>(
    "BARN_ZONE",
    name => tzdata.load(name),
    "a time zone, such as Europe/Berlin",
  ) else Zone.new_utc()
}

pub fn today() -> Day { settings.Given<Zone>.get().to_local(Clock.now()).date }

pub fn tomorrow() -> Day {
  today().plus_days(1) else panic("the calendar goes on past any Day")
}

pub fn refuse_after(latest: Day, day: Day) {
  if day > latest {
    fail error.bad_request("That day is too far ahead.", code: "future_day")
  }
}
