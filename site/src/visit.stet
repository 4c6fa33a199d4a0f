// A stay in one house: the route that's shown, whose it is, whether it may be saved, and what Undo
// would bring back.
import ./journey { Journey, Step }
import ./moves { Move, Refusal, attempt }

pub type Visit {
  pub readonly journey: Journey,

  // A route that came in a link is only for listening to.
  pub readonly is_from_link: Bool = false,

  // The saved route, if another tab has changed it since this one's last move.
  newer: Journey? = none,

  // What starting over put aside, until the next move.
  cleared: Cleared? = none,
}
  claim if @is_from_link { @journey.is_over() and @cleared is none }
  claim if @cleared is some(cleared) {
    cleared.route.house == @journey.house and @journey.steps.is_empty()
  }

// `newer` is what another tab had already saved at the time, if anything.
data Cleared { route: Journey, newer: Journey? }

pub fn Visit.own(take journey: Journey) -> Visit {
  claim result.journey == journey and not result.is_from_link and result.cleared is none
  claim not result.is_overtaken()

  Visit { journey }
}

pub fn Visit.linked(take journey: Journey) -> Visit {
  require journey.is_over()
  claim result.journey == journey and result.is_from_link

  Visit { journey, is_from_link: true }
}

// If so, this visit's route mustn't be saved until it has made a move.
pub fn Visit.is_overtaken(self) -> Bool { @newer is not none }

// A tab saves its route at every change, so a saved one that differs came from another tab.
pub fn Visit.mark_if_overtaken(edit self, take saved: Journey) {
  claim @is_overtaken() == (old @is_overtaken() or saved != @journey)
  claim if @is_overtaken() { @newer == saved }
  claim self == Visit { ..old self, newer: @newer }

  if @is_overtaken() or saved != @journey { @newer = saved }
}

// Makes the move, or returns why it can't be made.
pub fn Visit.make(edit self, move: Move) -> Refusal? {
  claim match attempt(old @journey.house, old @journey.position(), move) {
    :moved(to) => result is none and @journey.steps == old @journey.steps + [Step { move, to }]
    :refused(why) => result == some(why) and identical(self, old self)
  }

  // A move ends the chance to undo starting over, and none can be added to a friend's route.
  claim @is_from_link == old @is_from_link
  claim if result is none {
    @cleared is none and not @is_from_link and not @is_overtaken()
  }

  refusal = @journey.make(move)
  if refusal is none {
    @cleared = none
    @newer = none
  }

  refusal
}

pub fn Visit.can_start_over(self) -> Bool { not @is_from_link and not @journey.steps.is_empty() }

pub fn Visit.start_over(edit self) {
  claim @newer == old @newer
  claim if old @is_from_link or (old @journey).steps.is_empty() {
    identical(self, old self)
  } else {
    @journey.steps.is_empty() and @journey.house == (old @journey).house and not @is_from_link
  }

  if @can_start_over() {
    @cleared = Cleared { route: replace(edit @journey, Journey(@journey.house)), newer: @newer }
  }
}

pub fn Visit.can_undo(self) -> Bool { @cleared is not none or @can_start_over() }

pub fn Visit.undo(edit self) {
  claim @is_from_link == old @is_from_link and @cleared is none
  claim @newer == old @newer
  claim if old @cleared is some(cleared) {
    @journey == cleared.route
  } else if @is_from_link {
    @journey == old @journey
  } else {
    @journey.steps == (old @journey).steps[..max((old @journey).steps.size - 1, 0)]
  }

  if @cleared.take() is some(cleared) {
    @journey = cleared.route
  } else if not @is_from_link {
    @journey.undo()
  }
}

// Coming back to the same house opens its saved route. But after starting over Undo keeps its
// chance, unless another tab has saved moves since.
pub fn Visit.come_back(edit self, take saved: Journey) {
  claim if old @cleared is some(cleared) and (saved.steps.is_empty() or cleared.newer == saved) {
    identical(self, old self)
  } else {
    self == Visit.own(saved)
  }

  if @cleared is some(cleared) and (saved.steps.is_empty() or cleared.newer == saved) { return }
  self = Visit.own(saved)
}

// In any tab, and even if the player leaves and comes back or starts over again, one undo leaves
// the route exactly as it was.
pub proof fn starting_over_loses_nothing(before: Visit, leaves: Bool, is_repeated: Bool) {
  require not before.journey.steps.is_empty() and not (leaves and before.is_from_link)
  claim after_starting_over_and_undo(before, leaves, is_repeated) == before
}

spec fn after_starting_over_and_undo(before: Visit, leaves: Bool, is_repeated: Bool) -> Visit {
  var visit = before
  visit.start_over()

  // The empty route has been saved, unless that would have replaced another tab's.
  if leaves {
    visit.come_back(before.newer else Journey(before.journey.house))
  }

  if is_repeated { visit.start_over() }
  visit.undo()
  visit
}
