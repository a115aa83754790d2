// Where a pile's feed went, as when it turns out to have been moldy.
import error
import json { Json }
import sql { Row }
import server/db { Tx }
import server/http
import server/row
import server/verbs { Verbs }
import ./access { Anybody }
import ./piles
import ./units { Day, Name, Weight }

pub fn add_routes(edit router: http.Router<Text>) {
  router.query("GET /piles/:pile/trace", trace_pile)
}

// The days on which the feed was loaded, with both ends included.
data Period is http.Query { from: Day, to: Day }

data Received is Json, Row { group: Name, kg: Weight, first_day: Day, last_day: Day }

data Trace is Json {
  loaded_kg: Weight,
  dropped: List<Received>,
  discarded_kg: Weight,
  aboard_kg: Weight,
}

fn trace_pile(_: Anybody, edit tx: Tx, pile: Name, period: Period) -> Trace {
  Period { from, to } = period
  if from > to {
    fail error.bad_request("The period ends before it begins.", code: "bad_period")
  }

  _ = piles.find(edit tx, pile)

  unloaded = access.unloaded_lots().where("pile = {pile} and loaded_on between {from} and {to}")
  Trace {
    loaded_kg: row.required(tx.one<Weight>("""
      select coalesce(sum(kg), 0) from {access.reports()}
      where pile = {pile} and day between {from} and {to}
      """)),
    dropped: tx.all<Received>("""
      select report.group_name as "group", sum(lot.kg) as kg,
        min(report.day) as first_day, max(report.day) as last_day
      from {unloaded} lot join {access.reports()} report on report.number = lot.report
      where report.group_name is not null group by report.group_name order by report.group_name
      """),
    discarded_kg: row.required(tx.one<Weight>("""
      select coalesce(sum(lot.kg), 0)
      from {unloaded} lot join {access.reports()} report on report.number = lot.report
      where report.kind = 'discard'
      """)),
    aboard_kg: row.required(tx.one<Weight>("""
      select coalesce(sum(kg), 0) from {access.wagon_lots()}
      where pile = {pile} and loaded_on between {from} and {to}
      """)),
  }
}
