// Why the order in which screens are listed doesn't matter. Nothing here is compiled.
part of screens

// Listing screens in another order changes neither whether they're accepted nor which set they are.
pub proof fn any_order_is_the_same_set(a: [Screen], b: [Screen], title_bar: TitleBar) {
  require is_permutation(a, b), are_acceptable(a, title_bar)

  claim are_acceptable(b, title_bar)
  claim set_of(displays_of(a, title_bar)) == set_of(displays_of(b, title_bar))

  permutation_distinct(a, b, screen => screen.id)  // `b` repeats no id either.
  permutation_has_same_items(a, b)  // It has the same screens, and so the same displays.
  ids_stay_distinct(a, title_bar)
  ids_stay_distinct(b, title_bar)  // Neither list of displays repeats an id.
  sorted_sets_agree(displays_of(a, title_bar), displays_of(b, title_bar))
}

// With no two ids alike, there is only one way to sort the displays.
proof fn sorted_sets_agree(a: [Display], b: [Display]) {
  require a.all_distinct(display => display.id), b.all_distinct(display => display.id)
  require every display in a { b.has(display) }
  require every display in b { a.has(display) }

  claim set_of(a) == set_of(b)

  same_members_sorted(set_of(a), set_of(b), (first, second) => first.id < second.id)
}

proof fn ids_stay_distinct(screens: [Screen], title_bar: TitleBar) {
  require screens.all_distinct(screen => screen.id)

  claim displays_of(screens, title_bar).all_distinct(display => display.id)

  if screens.size > 0 { ids_stay_distinct(screens[..screens.size - 1], title_bar) }
}
