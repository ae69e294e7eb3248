// Reads the calendar as a client gets it. Its types share nothing with src/views.stet.
import json { Json }
import server/scenarios { TestClient }
import /src/wear { Job }

pub data Times is Json {
  stand_in: Text? = none,
  changeover_starts: Text,
  work_starts: Text,
  work_ends: Text,
}

// A visit or a repair.
pub data Entry is Json {
  vehicle: Text,
  late: Bool,
  perform: List<Text>,
  jobs: List<Job>,
  booking: Times? = none,
}

pub data OutOfService is Json { expected_back: Text? = none }
pub data Undated is Json { vehicle: Text, service: Text }

pub data Shown is Json {
  out_of_service: List<OutOfService>,
  in_shop: List<Entry>,
  repairs: List<Entry>,
  planned: List<Entry>,
  undated: List<Undated>,
}

pub fn shown(client: TestClient) -> Shown { json.decode<Shown>(client.get("/calendar").body) }

fn Entry.times(self) -> read Times { @booking else panic("it isn't booked") }
fn without_year(time: Str) -> Text { time[5..16] }

// When its work starts, as in "03-01T11:00".
pub fn Entry.starts(self) -> Text { without_year(@times().work_starts) }

// When its work ends and whether it's flagged, as in "03-08T11:00 late".
pub fn Entry.ends(self) -> Text {
  without_year(@times().work_ends) + if @late { " late" } else { "" }
}

// All of it, from the first changeover to the end of the work, as in
// "E1 oil+brakes with R1, 03-02T14:00 to 03-03T13:00 late".
pub fn Entry.line(self) -> Text {
  work = if @perform.is_empty() { "" } else { " {@perform.join("+")}" }
  cover = @times().stand_in.map(id => " with {id}") else ""
  "{@vehicle}{work}{cover}, {without_year(@times().changeover_starts)} to {@ends()}"
}

pub fn lines(entries: [Entry]) -> List<Text> { entries.map(it => it.line()) }

// The services that are jobs of those visits or repairs.
pub fn jobs_of(entries: [Entry]) -> List<Text> {
  entries.flat_map(it => it.jobs.map(job => job.service))
}
