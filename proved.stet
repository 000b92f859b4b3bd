// Laws about several calls. This file is only here for its proofs, and users can't import it.
import ./layout/screens { any_order_is_the_same_set, are_acceptable }
import ./windowplace { Desktop, Dock, Length, Rect, Screen, keeps_places }

pub type Event =
  | add(Text, Rect, Text?)
  | open(Text, Length, Length, Text?)
  | move(Text, Rect)
  | report(Text, Rect)
  | dock(Text, Dock, Text?)
  | close(Text)
  | set_screens(List<Screen>)
  | put_away(Text)
  | reopen(Text, Length, Length, Text?)
  | restart(List<Screen>)

// Makes the call that an event stands for, which may be refused.
fn Event.carry_out(self, edit desktop: Desktop) {
  match self {
    :add(id, rect, parent) => _ = desktop.add(id, rect, parent)
    :open(id, width, height, parent) => _ = desktop.open(id, width, height, parent)
    :move(id, rect) => _ = desktop.move(id, rect)
    :report(id, rect) => _ = desktop.report(id, rect)
    :dock(id, to, screen) => _ = desktop.dock(id, to, screen)
    :close(id) => desktop.close(id)
    :set_screens(screens) => _ = desktop.set_screens(screens)
    :put_away(id) => desktop.put_away(id)
    :reopen(id, width, height, parent) => _ = desktop.reopen(id, width, height, parent)
    :restart(screens) => desktop = Desktop.load(desktop.save(), screens)
  }
}

// A save always loads, unless the screens are refused, and no window loses its dock or a place.
pub fn restarting_loses_nothing(desktop: Desktop, screens: [Screen]) -> ProofOnly<Bool> {
  claim result

  next = Desktop.load(desktop.save(), screens) catch _ {
    return proof_only(not are_acceptable(screens, desktop.title_bar()))
  }

  proof_only(
    next.title_bar() == desktop.title_bar()
      and next.ids().is_empty()
      and next.away_ids() == desktop.away_ids() + desktop.ids()
      and every id: Text { keeps_places(id, desktop, next) }
  )
}

// Starts at any moment when some screens are attached, lets anything happen that doesn't disturb
// the window `id`, and attaches those screens again, in any order. Reopened if it's away, the
// window is exactly where it was. `Desktop.new`, `load` and `set_screens` all claim `has_attached`.
pub fn returning_restores(
  edit desktop: Desktop,
  screens: [Screen],
  events: [Event],
  reordered: [Screen],
  id: Str,
) -> Bool {
  proved require desktop.has_attached(screens) and is_permutation(screens, reordered)

  claim succeeds and result

  before = desktop.rect(id) else return true
  spec set = desktop.screen_set()
  for event in events {
    invariant desktop.place_on(set, id) == before
      and desktop.title_bar() == (old desktop).title_bar()

    if not event.disturbs(id, desktop) {
      event.carry_out(edit desktop) catch _ {}
    }
  }

  proof any_order_is_the_same_set(screens, reordered, desktop.title_bar())
  _ = desktop.set_screens(reordered)
  if desktop.rect(id) is none { _ = desktop.reopen(id, 1, 1) }
  desktop.rect(id) == before
}

// Whether the event moves, docks or forgets the window.
fn Event.disturbs(self, id: Str, desktop: Desktop) -> Bool {
  match self {
    // Adding or opening its id while it's away would start afresh.
    :add(other, _, _) | :open(other, _, _, _) => other == id and desktop.rect(id) is none
    // Saying that the window is where it already is doesn't count as moving it.
    :move(other, rect) => other == id and desktop.rect(id) != rect
    // Nor does an echo that it awaits, however late that is.
    :report(other, rect) =>
      other == id and desktop.rect(id) != rect and not desktop.awaits(id, rect)
    :dock(other, _, _) | :close(other) => other == id
    :set_screens(_) | :put_away(_) | :reopen(_, _, _, _) | :restart(_) => false
  }
}

// Plays the window system, which echoes every rectangle that the program has to give the window
// `id`, once and in order. Anything may happen meanwhile, except a drag that overtakes an echo. As
// long as they're at most 16 behind, no echo moves the window, or costs it its dock or a place.
pub fn echoes_do_no_harm(edit desktop: Desktop, events: [Event], id: Str) -> ProofOnly<Bool> {
  proved require desktop.rect(id) is none

  claim result

  var unechoed = List<Rect>()
  spec var is_unharmed = true
  for event in events {
    invariant is_unharmed and unechoed.size <= 16 and desktop.awaited_by(id) == unechoed

    spec before = desktop
    var shown = desktop.rect(id)  // Where the window system has the window.
    if event is :report(other, rect) and other == id and unechoed.first() == rect {
      unechoed.remove(0)
      answer = desktop.report(id, rect) catch _ { return proof_only(false) }
      spec is_unharmed =
        answer == shown and desktop.rect(id) == shown and keeps_places(id, before, desktop)
    } else {
      if event.drags(id) and not unechoed.is_empty() { continue }
      event.carry_out(edit desktop) catch _ { continue }
      shown = event.shows_at(id) else shown
    }

    if desktop.rect(id) is some(rect) {
      if rect != shown { unechoed.push(rect) }
    } else {
      unechoed.clear()
    }

    if unechoed.size > 16 { break }
  }

  proof_only(is_unharmed)
}

// Any report but the next echo is a drag.
fn Event.drags(self, id: Str) -> Bool {
  self is :move(other, _) | :report(other, _) and other == id
}

// Returns where the window system has the window, if the event says.
fn Event.shows_at(self, id: Str) -> Rect? {
  match self {
    :add(other, rect, _) | :move(other, rect) | :report(other, rect) if other == id => rect
    else => none
  }
}
