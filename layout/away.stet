// What's kept of a window while it's put away.
import ./geometry { Rect }
import ./homes { Home }
import ./screens { ScreenSet }

// `places` includes the screens that it was put away on.
pub data Away { home: Home, places: Map<ScreenSet, Rect> }
