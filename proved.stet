// Laws about several calls. This file is only here for its proofs, and users can't import it.
import ./layout/screens { any_order_is_the_same_set, are_acceptable }
import ./windowplace { Desktop, Dock, Length, Rect, Screen, keeps_places }

pub type Event =
  | add(Text, Rect, Text?)
  | open(Text, Length, Length, Text?)
  | move(Text, Rect)
  | report(Text, Rect)
  | dock(Text, Dock, Text?)
  | close(Text)
  | set_screens(List<Screen>)
  | put_away(Text)
  | reopen(Text, Length, Length, Text?)
  | restart(List<Screen>)

// A save always loads, unless the screens are refused, and no window loses its dock or a place.
pub fn restarting_loses_nothing(desktop: Desktop, screens: [Screen]) -> ProofOnly<Bool> {
  claim result

  next = Desktop.load(desktop.save(), screens) catch _ {
    return proof_only(not are_acceptable(screens, desktop.title_bar()))
  }

  proof_only(
    next.title_bar() == desktop.title_bar()
      and next.ids().is_empty()
      and next.away_ids() == desktop.away_ids() + desktop.ids()
      and every id: Text { keeps_places(id, desktop, next) }
  )
}

// Attaches some screens, lets anything happen that doesn't move, dock or forget the window `id`,
// and attaches those screens again, in any order. Reopened if it's away, it's exactly where it was.
pub fn reconnecting_restores(
  edit desktop: Desktop,
  screens: [Screen],
  events: [Event],
  reordered: [Screen],
  id: Str,
) -> Bool {
  proved require is_permutation(screens, reordered)

  claim succeeds and result

  _ = desktop.set_screens(screens) catch _ { return true }
  returning_restores(edit desktop, screens, events, reordered, id)
}

// The same, from any moment at which the screens are attached. So it also covers the screens that a
// Desktop starts with, and a window that was opened or moved while they were attached.
pub fn returning_restores(
  edit desktop: Desktop,
  screens: [Screen],
  events: [Event],
  reordered: [Screen],
  id: Str,
) -> Bool {
  proved require desktop.has_attached(screens) and is_permutation(screens, reordered)

  claim succeeds and result

  before = desktop.rect(id) else return true
  spec set = desktop.screen_set()
  for event in events {
    invariant desktop.place_on(set, id) == before
      and desktop.title_bar() == (old desktop).title_bar()

    match event {
      // Adding or opening its id while it's away would start afresh.
      :add(other, rect, parent) => if other != id or desktop.rect(id) is not none {
        _ = desktop.add(other, rect, parent) catch _ { continue }
      }
      :open(other, width, height, parent) => if other != id or desktop.rect(id) is not none {
        _ = desktop.open(other, width, height, parent) catch _ { continue }
      }
      // Saying that the window is where it already is doesn't count as moving it.
      :move(other, rect) => if other != id or desktop.rect(id) == rect {
        _ = desktop.move(other, rect) catch _ { continue }
      }
      // Nor does an echo that it awaits, however late that is.
      :report(other, rect) => if other != id
          or desktop.rect(id) == rect
          or desktop.awaits(id, rect) {
        _ = desktop.report(other, rect) catch _ { continue }
      }
      :dock(other, to, screen) => if other != id {
        _ = desktop.dock(other, to, screen) catch _ { continue }
      }
      :close(other) => if other != id {
        desktop.close(other) catch _ { continue }
      }
      :set_screens(others) => _ = desktop.set_screens(others) catch _ { continue }
      :put_away(other) => desktop.put_away(other) catch _ { continue }
      :reopen(other, width, height, parent) => _ = desktop.reopen(
        other, width, height, parent,
      ) catch _ {
        continue
      }
      :restart(others) => desktop = Desktop.load(desktop.save(), others) catch _ { continue }
    }
  }

  proof any_order_is_the_same_set(screens, reordered, desktop.title_bar())
  _ = desktop.set_screens(reordered)
  if desktop.rect(id) is none { _ = desktop.reopen(id, 1, 1) }
  desktop.rect(id) == before
}

// Plays the window system, which echoes every rectangle that the program has to give the window
// `id`, once and in order. Anything may happen meanwhile, except a drag that overtakes an echo. As
// long as they're at most 16 behind, no echo moves the window, or costs it its dock or a place.
pub fn echoes_do_no_harm(edit desktop: Desktop, events: [Event], id: Str) -> ProofOnly<Bool> {
  proved require desktop.rect(id) is none

  claim result

  var unechoed = List<Rect>()
  spec var is_unharmed = true
  for event in events {
    invariant is_unharmed and unechoed.size <= 16 and desktop.awaited_by(id) == unechoed

    spec before = desktop
    var shown = desktop.rect(id)  // Where the window system has the window.
    match event {
      :report(other, rect) if other == id and unechoed.first() == rect => {
        unechoed.remove(0)
        answer = desktop.report(id, rect) catch _ { return proof_only(false) }
        spec is_unharmed =
          answer == shown and desktop.rect(id) == shown and keeps_places(id, before, desktop)
      }
      :move(other, _) | :report(other, _) if other == id and not unechoed.is_empty() => continue
      :move(other, rect) => {
        _ = desktop.move(other, rect) catch _ { continue }
        if other == id { shown = rect }
      }
      :report(other, rect) => {
        _ = desktop.report(other, rect) catch _ { continue }
        if other == id { shown = rect }
      }
      :add(other, rect, parent) => {
        _ = desktop.add(other, rect, parent) catch _ { continue }
        if other == id { shown = rect }
      }
      :open(other, width, height, parent) => _ = desktop.open(
        other, width, height, parent,
      ) catch _ {
        continue
      }
      :reopen(other, width, height, parent) => _ = desktop.reopen(
        other, width, height, parent,
      ) catch _ {
        continue
      }
      :dock(other, to, screen) => _ = desktop.dock(other, to, screen) catch _ { continue }
      :set_screens(screens) => _ = desktop.set_screens(screens) catch _ { continue }
      :close(other) => desktop.close(other) catch _ { continue }
      :put_away(other) => desktop.put_away(other) catch _ { continue }
      :restart(screens) => desktop = Desktop.load(desktop.save(), screens) catch _ { continue }
    }

    if desktop.rect(id) is some(rect) {
      if rect != shown { unechoed.push(rect) }
    } else {
      unechoed.clear()
    }

    if unechoed.size > 16 { break }
  }

  proof_only(is_unharmed)
}
