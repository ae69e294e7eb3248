// Frees a reserve for a late visit, by handing the visits that have it to other reserves.
import ./diary { Choices, Diary }
import ./shop_time { Span }
import ./visits { Booking }

// A planned visit's use of a reserve as its stand-in.
data Loan { visit: Int, away: Span, choices: Frozen<Choices> }

// Bookings whose stand-ins can still change. Each is known by a number that the caller gives it.
pub type Draft {
  pub readonly bookings: Map<Int, Booking> = Map(),
  pub readonly diary: Diary,
  // The same diary, but a reserve is free during a loan until it's found that no other can take it.
  pub readonly hopeful: Diary,
  loans: Map<Text, List<Loan>> = Map(),  // By reserve.
}

// What `diary` holds already, such as a stand-in that's at a station, is never handed over.
pub fn Draft.new(diary: Diary) -> Draft { Draft { diary, hopeful: diary } }

pub fn Draft.book(edit self, visit: Int, vehicle: Str, booking: Booking, choices: Frozen<Choices>) {
  @bookings[visit] = booking
  @diary.book(vehicle, booking)
  @hopeful.book(vehicle, Booking { ..booking, stand_in: none })
  if booking.stand_in is some(id) {
    @loans.get_or_insert(id, []).push(Loan { visit, away: booking.away, choices })
  }
}

// Gives each visit that has `reserve` during `span` another that's free for its whole booking. If
// one has no other, this returns false, hands nothing over, and `hopeful` no longer offers that
// time.
//
// The diaries don't give back the hours that a handover frees, so start a new draft to use them.
pub fn Draft.free_up(edit self, reserve: Str, span: Span) -> Bool {
  var handovers = List<(Loan, Text)>()
  for loan in @loans.get_or_insert(reserve, []).filter(it => it.away.overlaps(span)) {
    other = @diary.free_stand_in(loan.choices, loan.away) else {
      @hopeful.hold(reserve, loan.away)
      return false
    }

    handovers.push((loan, other))
  }

  @loans[reserve].retain(it => not it.away.overlaps(span))
  for (loan, other) in handovers {
    @bookings[loan.visit].stand_in = other
    @diary.hold(other, loan.away)
    @loans.get_or_insert(other, []).push(loan)
  }

  true
}
