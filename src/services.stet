// The kinds of service, how often each is needed, and which smaller ones it includes.
import json { Json }
import ./fleet { Name }

// Hours on a pump's meter, which shows tenths.
pub type PumpHours = Decimal(1) where 0 <= it <= 1_000_000
pub type Miles = Int where 0 <= it <= 10_000_000

pub type MileInterval = Miles where it > 0
pub type PumpInterval = PumpHours where it > 0
pub type DayInterval = Int where 1 <= it <= 36_500
pub type WorkHours = Int where 1 <= it <= 1_000

// In a Catalog, `includes` lists everything that the service includes, directly or not.
pub data Service {
  every_miles: MileInterval? = none,
  every_pump_hours: PumpInterval? = none,
  every_days: DayInterval? = none,
  work_hours: WorkHours,
  includes: List<Name> = [],
}
  where every_miles is not none or every_pump_hours is not none or every_days is not none,
    "needs every_miles, every_pump_hours or every_days"

pub Service is Json

pub data Catalog { services: Map<Text, Service> = Map() }

pub fn Catalog.service(self, id: Str) -> read Service {
  @services.get(id) else panic("a service stays in the catalog while it's in use")
}

pub fn Catalog.includes(self, major: Str, minor: Str) -> Bool {
  @services.get(major) is some(service) and service.includes.any(name => name == minor)
}

pub fn Catalog.is_included(self, id: Str) -> Bool {
  claim result == any _, major in @services {
    any minor in major.includes { minor == id }
  }

  @services.any((major, _) => @includes(major, id))
}

// The service `id` is one of those performed, or is listed as part of one.
pub spec fn Catalog.covers(self, performed: [Text], id: Str) -> Bool {
  any major in performed {
    major == id
      or (@services.get(major) is some(service) and any minor in service.includes { minor == id })
  }
}

// Whether doing the services in `performed` also does the service `id`.
pub fn Catalog.resets(self, performed: [Text], id: Str) -> Bool {
  claim result == @covers(performed, id)

  performed.any(done => done == id or @includes(done, id))
}

// The services among `ids` that none of the others includes.
pub fn Catalog.largest_of(self, ids: [Text]) -> List<Text> {
  ids.filter(id => not ids.any(other => @includes(other, id)))
}

pub type Refusal = unknown_service | includes_itself | is_included | under_way

// Returns the service as the catalog would hold it, with all that it includes written out.
//
// What a service includes is fixed while another includes it. That keeps the other's list complete,
// and rules out a cycle.
pub fn Catalog.define(self, id: Str, given: Service) -> Service {
  // It includes what was listed and all that those include, and nothing else.
  claim if succeeds {
    every name: Name {
      result.includes.has(name) == any minor in given.includes {
        minor == name or (@services.get(minor) is some(service) and service.includes.has(name))
      }
    }
  }

  claim if succeeds { result == Service { ..given, includes: result.includes } }
  claim if succeeds and @is_included(id) { @services.get(id)?.includes == some(result.includes) }

  // One that no other includes can be made of any other services.
  claim if not @is_included(id) {
    succeeds == every minor in given.includes { minor != id and @services.has(minor) }
  }

  var includes = List<Name>()
  for minor in given.includes {
    if minor == id { fail Refusal.includes_itself }
    included = @services.get(minor) else fail Refusal.unknown_service
    includes.push(minor)
    includes.extend(included.includes)
  }

  includes.sort()
  includes.dedup()
  if @is_included(id) and @services.get(id)?.includes != some(includes) { fail Refusal.is_included }

  Service { ..given, includes }
}
