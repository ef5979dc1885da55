// The ferry keeps Norwegian time, wherever the server is.
import time
import tzdata

pub fn today(now: Moment) -> time.Date {
  norway = tzdata.load("Europe/Oslo") else panic("the zone is built in")
  norway.to_local(now).date
}

fn today_at(moment: Str) -> Text? { time.parse(moment).map(now => "{today(now)}") }

expect today_at("2027-03-01T22:59:00Z") == "2027-03-01"
expect today_at("2027-03-01T23:00:00Z") == "2027-03-02"
expect today_at("2027-07-01T22:00:00Z") == "2027-07-02"
