// The text that a program stores between runs. Later releases have to load it, so saved/ records
// the types that it's made of.
import json { Json }
import ./away { Away }
import ./screens { TitleBar }

const format_name = "windowplace"
const format_version = 1

pub type SaveError = not_a_save | unknown_version(Int)

pub SaveError is Shown {
  fn text(self) -> Text {
    match self {
      :not_a_save => "the text isn't a save of windows, or is damaged"
      :unknown_version(version) => "this release can't load a save of version {version}"
    }
  }
}

// The reader tests this claim, and those of the types inside, so altered text can't break them.
pub type Save {
  format: Text,
  version: Int,
  pub readonly title_bar: TitleBar,
  pub readonly windows: Map<Text, Away>,
}
  claim every _, away in @windows { away.is_sound(@title_bar) }

Save is Json { is_saved = true }

// What a save of any version begins with.
data Header is Json { format: Text, version: Int }

pub fn encode(title_bar: TitleBar, take windows: Map<Text, Away>) -> Text {
  proved require every _, away in windows { away.is_sound(title_bar) }

  claim decode(result).title_bar == title_bar
  claim decode(result).windows == old windows
    and decode(result).windows.keys() == (old windows).keys()

  json.encode(Save { format: format_name, version: format_version, title_bar, windows })
}

pub fn decode(text: Str) -> Save fails SaveError {
  if json.try_decode<Save>(text) is some(save)
      and save.format == format_name
      and save.version == format_version {
    return save
  }

  header = json.try_decode<Header>(text) else fail :not_a_save
  if header.format != format_name or header.version == format_version { fail :not_a_save }
  fail :unknown_version(header.version)
}
