// What the viewer watches and changes: the pictures in play, the walls, and how fast steps come.
// This file has the state and what always holds of it. Each job has a part of its own, in world/.
import shading { mix, smoothstep }
import ./commands { Command, Tool, Travel }
import ./delivery { Delivery, Summary }
import ./grid { Cell, PerCell }
import ./history { History, Note, Span }
import ./layouts { Catalog, Layout }
import ./marks { shut_cells }
import ./masonry
import ./matching { are_in_rank, keep_contrast }
import ./pictures/gallery { Exhibit }
import ./reports { Report }
import ./tour { Tour, complete_wait, walled_off_wait }
import ./tracker { Tracker }
import ./tray { Journey, Picture, Tray, is_one_step }
import ./walls { Walls }

part world/obey, world/travel, world/skip, world/frames, world/steps, world/status

// A new first picture lies still for this many seconds, so that it can be seen.
const opening_pause: F32 = 2

pub type World {
  pub readonly exhibits: List<Exhibit>,
  // The exhibit that the grains came from, and the one that they're making at the present.
  pub readonly first: Size = 0,
  pub readonly second: Size = 0,
  pub readonly delivery: Delivery,
  // The page's copies of what's in the tray at the moment that's shown, which it draws from.
  pub readonly reports: PerCell<Report>,
  pub readonly walls: Walls = Walls(),
  pub readonly tracker: Tracker? = none,
  // The layout that has just these walls, if there is one.
  layout: Layout? = :open,
  // Each layout's walls are kept, since they're compared at every stroke.
  catalog: Catalog = Catalog(),
  // These go up whenever the tray is refilled, and whenever the walls or their marks may change.
  pub readonly filling: Size = 0,
  pub readonly walls_edition: Size = 0,
  // This goes up whenever the viewer moves to another moment, by the slider or by a step.
  pub readonly jumps: Size = 0,
  // A skip is under way. It's made in turns, which are counted.
  pub readonly is_skipping: Bool = false,
  pub readonly skip_turns: Size = 0,
  tour: Tour = Tour(),
  // The seconds since the grains set off, which is negative until they do.
  clock: F32 = -opening_pause,
  steps_owed: F32 = 0,
  // Replays keep their own time, so that they leave the present's alone.
  replay_seconds_owed: F32 = 0,
  is_rewinding: Bool = false,
}
  // The walls that are drawn are the ones that stop the grains.
  claim @walls == @delivery.shown().walls
  // The beads are painted from the first picture and placed by the reports, so they're the grains.
  claim @first < @exhibits.size and @exhibits[@first].picture == @delivery.tray.colors
  claim reports.tell_of(@reports, @delivery.shown())
  // The grains are addressed to the picture that the headline names.
  claim @second < @exhibits.size
  claim are_in_rank(@delivery.tray.destinations, @delivery.tray.colors, @exhibits[@second].picture)
  claim keep_contrast(
    @delivery.tray.destinations,
    @delivery.tray.colors,
    @exhibits[@second].picture,
  )
  claim are_addressed(@delivery.history, @exhibits)
  // The layout that's shown as chosen is the one that stands, if any does.
  claim if @layout is some(layout) {
    @walls == layout.walls()
  } else {
    every layout: Layout { @walls != layout.walls() }
  }
  // The scene keeps its walls and their marks until the edition changes, and its colors until the
  // filling does. So it misses no change.
  claim every method {
    @walls_edition > old @walls_edition
      or shut_cells(@delivery.shown()) == shut_cells((old @delivery).shown())
  }
  claim every method {
    @walls_edition > old @walls_edition or (@walls_edition, @walls) == old (@walls_edition, @walls)
  }
  claim every method {
    @filling > old @filling
      or (@filling, @delivery.tray.colors) == old (@filling, @delivery.tray.colors)
  }
  // A moment stays as it happened for as long as it's kept, however often the viewer takes over.
  claim every method {
    @filling > old @filling or @delivery.history.agrees_with(old @delivery.history)
  }
  // A skip is always at the present, and going forward.
  claim if @is_skipping { @delivery.history.past is none and not @is_rewinding }
  // The tour never takes the walls back from the viewer.
  claim every method {
    if old @tour.wall_chooser == :viewer { @tour.wall_chooser == :viewer }
  }
  // Only a refill changes the colors.
  claim every method except [obey, refill_from] {
    @delivery.tray.colors == old @delivery.tray.colors
  }
  // Short of a refill, the present's grains are only moved by a step or by taking over.
  claim every method {
    @filling > old @filling
      or @delivery.tray.grains == old @delivery.tray.grains
      or Delivery.step called
      or Delivery.take_over called
  }
  // Only those, or showing another moment, change what's kept of the past or which moment is shown.
  claim every method {
    @filling > old @filling
      or identical(@delivery.history, old @delivery.history)
      or Delivery.step called
      or Delivery.take_over called
      or Delivery.show called
  }
  // Only a move in time or taking over changes which way the steps are played.
  claim every method except [travel, take_over] {
    @is_rewinding == old @is_rewinding or World.travel called or World.take_over called
  }

// Whether each kept moment's grains are addressed to the picture that its note names.
spec fn are_addressed(history: History, exhibits: [Exhibit]) -> Bool {
  every k in 0..history.moments.size {
    (then, second) = (history.moments[k].tray, history.moments[k].note.second)
    second < exhibits.size and is_addressed(then, exhibits[second].picture)
  }
}

spec fn is_addressed(tray: Tray, picture: Picture) -> Bool {
  opaque
  are_in_rank(tray.destinations, tray.colors, picture)
    and keep_contrast(tray.destinations, tray.colors, picture)
}

// Whether the two have the same present, down to the tour's wait, and keep the same moments.
spec fn World.has_present_of(self, other: World) -> Bool {
  @delivery.has_present_of(other.delivery)
    and (@first, @second, @tour.wall_chooser)
      == (other.first, other.second, other.tour.wall_chooser)
    and identical(
      (@clock, @tour.seconds_waited, @steps_owed),
      (other.clock, other.tour.seconds_waited, other.steps_owed),
    )
}

// Whether no time has gone by, in either direction. No grain has moved, the same moments are kept,
// the same one is shown, and it's being played the same way.
spec fn World.stands_still_since(self, earlier: World) -> Bool {
  @delivery.tray.grains == earlier.delivery.tray.grains
    and identical(@delivery.history, earlier.delivery.history)
    and @is_rewinding == earlier.is_rewinding
}

pub fn World.new(take exhibits: List<Exhibit>) -> World {
  require exhibits.size >= 2

  delivery = Delivery(exhibits[0].picture)
  var world = World { reports: delivery.reports(), delivery, exhibits }
  world.send_to(1)
  world
}
