// The calendar as it stands on one day.
import time { Date }
import ./outages { Outage }
import ./visits { Visit }

// `planned` is in order of time.
pub data Calendar { today: Date, outages: Map<Text, Outage>, planned: List<Visit> }
