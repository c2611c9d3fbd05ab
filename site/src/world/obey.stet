// What each of the viewer's commands does.
part of world

pub fn World.obey(edit self, command: Command) {
  spec before = (old @delivery).shown()
  spec span = (old @delivery).span()

  // A refill lays out the chosen picture. No other command changes a color, and only a move in time
  // moves a grain.
  claim if command is :refill_from(exhibit) {
    @first == exhibit and @delivery.tray.picture() == @exhibits[exhibit].picture
  } else {
    @delivery.shown().colors == before.colors
      and (command is :travel(_) or @delivery.shown().grains == before.grains)
  }

  // Only choosing a picture changes a destination.
  claim if command is :send_to(exhibit) { @second == exhibit }
  claim command is :refill_from(_) | :send_to(_) | :travel(_)
    or @delivery.shown().destinations == before.destinations

  // Once the viewer has chosen the walls, they stay until the viewer changes them.
  claim if command is :lay_out(layout) {
    @walls == layout.walls() and @tour.wall_chooser == :viewer
  }

  claim if command is :stroke(_, _, _) and @walls != old @walls { @tour.wall_chooser == :viewer }
  claim if old @tour.wall_chooser == :viewer and @walls != old @walls {
    command is :lay_out(_) | :stroke(:wall | :gap, _, _) | :travel(_)
      or (command is :refill_from(_) and @walls == old @delivery.tray.walls)
  }

  // Taking over drops the later steps and keeps the earlier ones. Short of that or a refill,
  // nothing that's done in the past changes the present.
  claim if command is :refill_from(_) {
    @delivery.span() == Span {}
  } else if command is :stroke(:smear, _, _) | :shake | :lay_out(_) | :send_to(_)
      or (command is :stroke(_, _, _) and @walls != old @walls) {
    @delivery.span() == Span { ..span, present: span.shown } and not @is_rewinding
  } else {
    (command is :travel(_) or @delivery.span() == span)
      and (span.shown == span.present or @has_present_of(old self))
  }

  // A move in time goes where it's asked, or as near as it can.
  claim if command is :travel(travel) { @has_traveled(travel, old self) }

  // Only the viewer starts a skip, and just these commands call it off.
  claim @is_skipping
    == if command is :travel(travel) {
      travel == :skip
    } else {
      old @is_skipping
        and command is not :stroke(:smear, _, _)
          | :shake
          | :lay_out(_)
          | :send_to(_)
          | :refill_from(_)
        and @walls == old @walls
    }

  // So a skip never finds itself in another delivery than the one that was under way.
  claim if @is_skipping {
    (@first, @second, @tour.wall_chooser) == old (@first, @second, @tour.wall_chooser)
      and @delivery.tray == old @delivery.tray
  }

  if command is :stroke(:smear, _, _) | :shake | :lay_out(_) | :send_to(_) { @take_over() }
  if command is not :travel(_) and not @is_looking_back() { @tour.restart_wait() }
  match command {
    :stroke(:wall, from, to) => @rebuild((edit walls) => masonry.build(edit walls, from, to))
    :stroke(:gap, from, to) =>
      @rebuild((edit walls) => masonry.knock_down(edit walls, from, to, Tool.gap.radius))
    :stroke(:smear, from, to) => @delivery.smear_along(from, to)
    :stroke(:follow, _, to) => @follow(grid.cell_near(to))
    :lay_out(layout) => @take_charge(layout.walls())
    :shake => @delivery.shake()
    :add(exhibit) => @exhibits.push(exhibit)
    :refill_from(exhibit) => {
      @travel(:to(@delivery.span().present))
      @refill_from(exhibit)
    }
    :send_to(exhibit) => @send_to(exhibit)
    :stop_following => @tracker = none
    :set_touring(is_on) => @tour.is_on = is_on
    :travel(travel) => @travel(travel)
  }
}

fn World.follow(edit self, cell: Cell) {
  claim @stands_still_since(old self)

  @tracker = Tracker(@delivery.grain_in(cell), cell)
}

fn World.rebuild(edit self, change: fn(edit Walls)) {
  spec span = (old @delivery).span()
  claim if @walls == old @walls {
    identical(self, old self)
  } else {
    @tour.wall_chooser == :viewer
      and not (@is_rewinding or @is_skipping)
      and @delivery.span() == Span { ..span, present: span.shown }
  }

  claim @delivery.shown().grains == (old @delivery).shown().grains
  claim @delivery.shown().destinations == (old @delivery).shown().destinations

  var walls = @walls
  change(edit walls)
  if walls == @walls { return }
  @take_over()
  @take_charge(walls)
}

// Once the viewer has chosen the walls, the tour leaves them alone.
fn World.take_charge(edit self, take walls: Walls) {
  proved require not @is_looking_back()
  claim @stands_still_since(old self)
  claim @walls == walls and @tour.wall_chooser == :viewer
  claim @delivery.tray.destinations == old @delivery.tray.destinations

  @tour.leave_walls_to_viewer()
  @set_walls(walls)
}

fn World.set_walls(edit self, take walls: Walls) {
  proved require not @is_looking_back()
  claim @stands_still_since(old self)

  if walls == @walls { return }
  @delivery.set_walls(walls)
  @layout = @catalog.layout_with(walls)
  @walls = walls
  @walls_edition += 1
}

// This swaps the tray for a new one, and is the only way that the colors ever change.
fn World.refill_from(edit self, exhibit: Size) {
  proved require not @is_looking_back()
  claim if old @tour.wall_chooser == :viewer { @walls == old @walls }

  next = if @second == exhibit { @exhibit_after(exhibit) } else { @second }
  @delivery = Delivery(@exhibits[exhibit].picture)
  @delivery.set_walls(@walls)
  @reports = @delivery.reports()
  (@first, @second, @clock, @tracker) = (exhibit, exhibit, -opening_pause, none)
  @filling += 1
  @send_to(next)
}

fn World.send_to(edit self, exhibit: Size) {
  proved require not @is_looking_back()
  claim @stands_still_since(old self)
  claim (@first, @second) == (old @first, exhibit)
  claim if old @tour.wall_chooser == :viewer { @walls == old @walls }

  @delivery.send_to(@exhibits[exhibit].picture)
  @reports = @delivery.reports()
  (@second, @clock) = (exhibit, min(@clock, 0))
  @tour.restart_wait()
  @walls_edition += 1
  if @tour.wall_chooser is :tour(layout) { @set_walls(layout.walls()) }
}

fn World.exhibit_after(self, exhibit: Size) -> Size { (exhibit + 1) % @exhibits.size }
