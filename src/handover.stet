// What a machine's last visit leaves to the next: its weights, its blocked holes, and the warning
// from an unsafe stop.
import ./profile { Planes, Profile }
import ./trial { Trial }
import ./visit { Visit }
import ./weights { Kit, Layout, Places }

// Why the weights that were left on can't be taken over, so that the engineer has to list them.
pub type Doubt = left_unsafe | planes_revised | left_overloaded

// The weights that the engineer listed would have been unsafe at the last stop too.
pub data StillUnsafe {}

// The defaults are for a machine's first visit. `unsafe_stop` is the last visit, if the weights
// that are listed have to be judged by it.
pub type Handover {
  fitted: Layout = [],
  doubt: Doubt? = none,
  blocked: Places = [],
  unsafe_stop: Visit? = none,
}

// `planes` is the machine's planes as they are now. Any revision of them, even of a name, means
// that the last visit's holes may not be today's.
pub fn Handover.new(take previous: Visit?, planes: Planes) -> Handover {
  last = take previous else return Handover {}
  (is_revised, is_unsafe) = (last.profile.planes != planes, last.was_left_unsafe())
  doubt: Doubt? = if is_unsafe {
    :left_unsafe
  } else if is_revised and not last.fitted.is_empty() {
    :planes_revised
  } else if not last.overloaded().is_empty() {
    :left_overloaded
  } else {
    none
  }

  if is_revised { return Handover { doubt } }
  Handover {
    fitted: last.fitted,
    doubt,
    blocked: last.blocked,
    unsafe_stop: if is_unsafe { last } else { none },
  }
}

// Starts the next visit. What the engineer lists takes the place of what was left.
pub fn Handover.start_visit(
  self,
  profile: Profile,
  kit: Kit,
  found: Layout?,
  saved: List<Trial>,
  blocked: Places?,
) -> Visit {
  if found is none and @doubt is some(doubt) { fail doubt }
  visit = Visit.start(profile, kit, found else @fitted, saved, blocked else @blocked)

  // This comes last, since weights can only be judged in holes that exist.
  if @unsafe_stop is some(last) and last.is_unsafe_to_leave(visit.found) { fail StillUnsafe {} }
  visit
}
