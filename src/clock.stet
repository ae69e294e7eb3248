// The time at the shop, in the zone that main read.
import settings
import zone { Zone }
import ./shop_time { Now }

pub fn at(moment: Moment) -> Now { Now(moment, settings.Given<Zone>.get()) }
