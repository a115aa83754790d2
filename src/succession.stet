// How a ration moves from one pile to the next.
import json { Json }
import sql { Row }
import ./units { Day, Name }

pub type Days = Int where 1 <= it <= 30

pub data Changeover is Json, Row { to: Name, first_day: Day, days: Days, empty: Bool }

// The changeovers that hold on one day, by their old pile. They never go round in a circle.
pub type Changeovers = Map<Name, Changeover>
