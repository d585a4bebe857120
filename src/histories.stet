// What it means for one history of copying to explain a list. Only claims use this, and it knows
// nothing of trees.
import ./inspection { Finding, Flaw }

// The original is reel 0. Events are numbered from 1, and each gives its number to the copy that it
// makes or to the flaw that it leaves.
pub spec type Event = copying(reel: Int) | damage(reel: Int)

// `survivors` has the reel that each print is. Any other reel is lost.
pub spec data History { events: List<Event>, survivors: List<Int> }

// What a reel shows of a flaw after these events, before any footage is lost.
spec fn left_on(events: [Event], reel: Int, flaw: Int) -> Finding {
  claim result is not :missing
  claim if reel > events.size or flaw > events.size { result is :absent }

  last = events.last() else return :absent
  (now, earlier) = (events.size, events[..events.size - 1])
  match last {
    :copying(source) if reel == now => if left_on(earlier, source, flaw) is :absent {
      :absent
    } else {
      :copied
    }
    :damage(damaged) if flaw == now and reel == damaged and damaged < now => :physical
    else => left_on(earlier, reel, flaw)
  }
}

pub spec fn History.shows(self, print: Int, flaw: Int) -> Finding {
  opaque

  claim result is not :missing

  reel = @survivors.get(print) else return :absent
  left_on(@events, reel, flaw)
}

pub spec fn History.leaves(self, findings: [Finding], flaw: Int) -> Bool {
  every print, finding in findings { finding is :missing or finding == @shows(print, flaw) }
}

// Finds the event that left a flaw with these findings.
pub spec fn History.date_of(self, findings: [Finding]) -> Int? {
  opaque

  claim if result is some(flaw) { @leaves(findings, flaw) }
  claim if result is none {
    every flaw in 0..@events.size + 1 { not @leaves(findings, flaw) }
  }

  range_list(0, @events.size + 1).find_where(flaw => @leaves(findings, flaw))
}

pub spec fn History.has_distinct_prints(self) -> Bool {
  every later in 0..@survivors.size {
    every earlier in 0..later { @survivors[earlier] != @survivors[later] }
  }
}

pub spec fn History.gives(self, flaws: [Flaw]) -> Bool {
  @has_distinct_prints() and every flaw in flaws { @date_of(flaw.findings) is not none }
}

pub spec fn has_history(flaws: [Flaw]) -> Bool {
  opaque
  any history: History { history.gives(flaws) }
}

// A claim about lists that have a history would say nothing if none had. Here the original is
// damaged, copied and lost, and its copy is damaged both before and after it's copied in turn.
pub proof fn example_has_a_history(flaws: [Flaw]) {
  require flaws.size == 3
  require flaws[0].findings == [:copied, :missing],
    flaws[1].findings == [:physical, :copied],
    flaws[2].findings == [:physical, :absent]
  claim has_history(flaws)

  history = History {
    events: [:damage(0), :copying(0), :damage(2), :copying(2), :damage(2)],
    survivors: [2, 4],
  }

  prove history.shows(0, 1) is :copied and history.leaves(flaws[0].findings, 1)
  prove history.shows(0, 3) is :physical
    and history.shows(1, 3) is :copied
    and history.leaves(flaws[1].findings, 3)
  prove history.shows(0, 5) is :physical
    and history.shows(1, 5) is :absent
    and history.leaves(flaws[2].findings, 5)
  prove history.gives(flaws)
}

// What holds of any two prints and two flaws, whatever the history.
pub proof fn flaws_are_inherited(history: History, one: Int, other: Int, older: Int, newer: Int) {
  spec both_have_newer =
    history.shows(one, newer) is not :absent and history.shows(other, newer) is not :absent

  // A flaw takes along all that were on its reel before it.
  claim if both_have_newer and older <= newer and history.shows(one, older) is not :absent {
    history.shows(other, older) is not :absent
  }

  // A reel's copied flaws are older than its physical ones, and are copied wherever those are seen.
  claim if both_have_newer
      and history.shows(one, older) is :copied
      and history.shows(one, newer) is :physical {
    older < newer and history.shows(other, older) is :copied
  }

  if history.survivors.get(one) is some(first) and history.survivors.get(other) is some(second) {
    reels_inherit(history.events, first, second, older, newer)
  }
}

pub proof fn flaw_begins_once(history: History, one: Int, other: Int, flaw: Int) {
  require history.has_distinct_prints()
  claim if history.shows(one, flaw) is :physical and history.shows(other, flaw) is :physical {
    one == other
  }

  if history.survivors.get(one) is some(first) and history.survivors.get(other) is some(second) {
    reels_inherit(history.events, first, second, flaw, flaw)
  }
}

proof fn reels_inherit(events: [Event], one: Int, other: Int, older: Int, newer: Int) {
  decreases events.size

  spec both_have_newer =
    left_on(events, one, newer) is not :absent and left_on(events, other, newer) is not :absent
  claim if both_have_newer and older <= newer and left_on(events, one, older) is not :absent {
    left_on(events, other, older) is not :absent
  }

  claim if both_have_newer
      and left_on(events, one, older) is :copied
      and left_on(events, one, newer) is :physical {
    older < newer and left_on(events, other, older) is :copied
  }

  claim if left_on(events, one, newer) is :physical and left_on(events, other, newer) is :physical {
    one == other
  }

  if events.size > 0 {
    earlier = events[..events.size - 1]
    reels_inherit(earlier, one, other, older, newer)
    if events.last() is some(:copying(source)) {
      reels_inherit(earlier, source, other, older, newer)
      reels_inherit(earlier, one, source, older, newer)
    }
  }
}
