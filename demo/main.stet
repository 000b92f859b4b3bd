// A laptop is unplugged from its monitor and plugged in again. Each step is drawn as text.
import windowplace { Desktop, Edges, Rect, Screen }

const laptop = Screen {
  id: "laptop",
  bounds: Rect { x: 0, y: 0, width: 1440, height: 900 },
  reserved: Edges { top: 60 },
}

const monitor = Screen {
  id: "monitor",
  bounds: Rect { x: 1440, y: 0, width: 1920, height: 1080 },
  reserved: Edges { bottom: 60 },
}

fn main() {
  var desktop = Desktop([laptop, monitor])
  _ = desktop.add("editor", Rect { x: 1440, y: 540, width: 680, height: 480 })
  _ = desktop.add("mail", Rect { x: 2400, y: 100, width: 800, height: 600 })
  _ = desktop.dock("mail", :right)
  _ = desktop.open("chat", 360, 300)
  _ = desktop.open("notes", 360, 240)
  _ = desktop.open("save", 360, 240, parent: "editor")
  Console.print("Mail is docked, chat and notes found empty spots, and the editor has a dialog.")
  draw(desktop, [laptop, monitor])

  Console.print("\nThe monitor is unplugged.")
  change_screens(edit desktop, [laptop])

  Console.print("\nThe monitor is back.")
  change_screens(edit desktop, [laptop, monitor])
}

fn change_screens(edit desktop: Desktop, screens: [Screen]) {
  // This is where a real program would move its windows.
  for change in desktop.set_screens(screens) {
    Console.print("  {change.id}: {change.from} -> {change.to}")
  }

  draw(desktop, screens)
}

// How much of the desktop one character stands for.
const cell_width = 40
const cell_height = 60

fn draw(desktop: Desktop, screens: [Screen]) {
  for y in 0..(screens.map(screen => screen.bounds.bottom()).max() else 0) by cell_height {
    var line = ""
    for x in 0..(screens.map(screen => screen.bounds.right()).max() else 0) by cell_width {
      line.push_char(symbol(desktop, screens, Rect { x, y, width: 1, height: 1 }))
    }

    Console.print(line.trim_end())
  }
}

// Newer windows are drawn over older ones.
fn symbol(desktop: Desktop, screens: [Screen], point: Rect) -> Char {
  for id in desktop.ids().reversed() {
    if desktop.rect(id) is some(window) and window.contains(point) {
      column = (point.x - window.x) / cell_width
      is_side = column == 0 or point.x + cell_width >= window.right()
      if point.y < window.y + cell_height { return "= {id} ".char_list().get(column) else '=' }
      if is_side { return '|' }
      return if point.y + cell_height >= window.bottom() { '_' } else { ' ' }
    }
  }

  screen = screens.first_where(screen => screen.bounds.contains(point)) else return ' '
  top = screen.bounds.y + screen.reserved.top
  if top <= point.y < screen.bounds.bottom() - screen.reserved.bottom { '.' } else { '#' }
}
