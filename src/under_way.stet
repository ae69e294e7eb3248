// Work that has started, and the count of its mechanics' hours that says when it will end.
import ./fleet { Mechanic }
import ./repairs { Slot }
import ./services { Catalog }
import ./shop_time { Now, ShopHour, Span }
import ./wear { Job }

// A visit or a repair that has started. `work` is longer than its `work_hours` if its mechanic has
// leave, or if it runs over. The first release didn't save `work_hours`, so its visits have none
// until they're next planned around. `jobs` is empty if it resets no service that has a due date.
pub data UnderWay {
  jobs: List<Job>,
  perform: List<Text>,
  bay: Text,
  mechanic: Text,
  work: Span,
  work_hours: Int? = none,
  takeover: Takeover? = none,  // The latest, if it has been given to another mechanic.
}

pub fn UnderWay.slot(self) -> Slot { Slot { bay: @bay, mechanic: @mechanic, work: @work } }

// A mechanic had the work for `span`, and worked those of its hours that aren't in their leave.
pub data Stint { mechanic: Text, span: Span }

// The mechanic has had the work from `hour` on, and others had it for `stints`. `hours_done` are
// the hours that can't be counted again: a deleted mechanic's, and those that an earlier release
// saved.
pub data Takeover { hour: ShopHour, hours_done: Int, stints: List<Stint> = [] }

// The first mechanic has the work from its start.
fn UnderWay.latest_takeover(self) -> Takeover {
  @takeover else Takeover { hour: @work.start, hours_done: 0 }
}

spec fn Stint.hours_at_work(self, mechanics: Map<Text, Mechanic>) -> Int {
  mechanic = mechanics.get(@mechanic) else return 0
  mechanic.hours_at_work(@span.start, @span.end)
}

// The hours that were done before it, by each mechanic's leave as it now stands.
pub spec fn hours_before(takeover: Takeover?, mechanics: Map<Text, Mechanic>) -> Int {
  it = takeover else return 0
  it.hours_done + it.stints.sum(stint => stint.hours_at_work(mechanics))
}

fn Takeover.hours_worked(self, mechanics: Map<Text, Mechanic>) -> Int {
  claim result == hours_before(self, mechanics)

  var worked = @hours_done
  for stint in @stints { worked += mechanics[stint.mechanic].hours_worked(stint.span) }

  worked
}

// The first release stretched `work` only when it ran over, and only to the end of that hour. If it
// may have, the catalog is all that's left to say how long the work was.
pub fn UnderWay.recover_work_hours(edit self, catalog: Catalog, now: Now) {
  claim @work_hours is not none
  claim self == UnderWay { ..old self, work_hours: (old self).work_hours else @work_hours }

  if @work_hours is not none { return }
  booked = @work.end - @work.start
  listed = @perform.sum(id => catalog.services.get(id)?.work_hours else booked)
  @work_hours = if @work.end > now.hour + 1 { booked } else { min(booked, listed) }
}

// Brings the end of the work up to date, and returns the hours by which that put it off.
pub fn UnderWay.move_end(edit self, mechanics: Map<Text, Mechanic>, now: Now) -> Int {
  hours = @work_hours else return 0
  since = @latest_takeover()
  end = expected_end(since.hour, hours - since.hours_worked(mechanics), mechanics[@mechanic], now)
  end - replace(edit @work.end, end)
}

// The work ends when its mechanic has had the rest of its hours, by the leave as it now stands.
// Work that has run over is taken to need this hour, or else the first in which the mechanic is
// back.
fn expected_end(from: ShopHour, hours_left: Int, mechanic: Mechanic, now: Now) -> ShopHour {
  claim is_done_at(result, from, hours_left, mechanic, now)

  time_off = mechanic.time_off()
  one_more = time_off.end_of_free_hours(now.hour, 1)
  if hours_left <= 0 { return one_more }
  all_done = time_off.end_of_free_hours(from, hours_left)
  prove mechanic.hours_at_work(from, all_done) == time_off.free_hours(from, all_done)
  max(all_done, one_more)
}

// By `end` the mechanic has had `work_hours` since `start`, and one hour that hasn't gone by. An
// hour sooner, that wasn't so.
pub spec fn is_done_at(
  end: Int,
  start: Int,
  work_hours: Int,
  mechanic: Mechanic,
  now: Now,
) -> Bool {
  in_all = mechanic.hours_at_work(start, end)
  from_now = mechanic.hours_at_work(now.hour, end)
  in_all >= work_hours
    and from_now >= 1
    and mechanic.is_at_work(end - 1)
    and (in_all == work_hours or from_now == 1)
}

// Hours that have gone by were the old mechanic's. None have until the changeover is over.
pub fn UnderWay.give_to(edit self, mechanic: Text, now: Now) {
  var takeover = @latest_takeover()
  if now.hour > takeover.hour {
    span = Span { start: takeover.hour, end: now.hour }
    takeover.stints.push(Stint { mechanic: @mechanic, span })
    takeover.hour = now.hour
  }

  @mechanic = mechanic
  @takeover = takeover
}

// Counts a mechanic's hours on this work for the last time, so that they can be deleted.
pub fn UnderWay.close_stints(edit self, mechanic: Str, mechanics: Map<Text, Mechanic>) {
  @takeover = @takeover?.without(mechanic, mechanics)
}

fn Takeover.without(self, mechanic: Str, mechanics: Map<Text, Mechanic>) -> Takeover {
  claim hours_before(result, mechanics) == hours_before(self, mechanics)
  claim every stint in result.stints { stint.mechanic != mechanic }

  var closed = Takeover { ..self, stints: [] }
  for at, stint in @stints {
    invariant hours_before(closed, mechanics)
      == @hours_done + @stints[..at].sum(it => it.hours_at_work(mechanics))

    if stint.mechanic == mechanic {
      closed.hours_done += mechanics[mechanic].hours_worked(stint.span)
    } else {
      closed.stints.push(stint)
    }
  }

  closed
}
