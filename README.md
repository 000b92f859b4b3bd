# windowplace

A Stet package that finds the least covered spot for a new window, rescues windows when a screen
disappears, and puts them back when it returns.
