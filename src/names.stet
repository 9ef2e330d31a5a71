// When two names that people typed are the same name.
import unicode

// Two names have the same key if they differ only in case, spacing or characters that don't show.
// By itself, `name_key` only ignores the spaces at a name's ends.
pub fn key_of(name: Str) -> Text {
  visible = unicode.split_where(name, c => c.is_space() or unicode.is_default_ignorable(c))
  unicode.name_key(visible.join(""))
}

// Each name once, as it's first spelled.
pub fn distinct(all: [Text]) -> List<Text> {
  all.group_by(name => key_of(name)).map((_, spellings) => copy spellings[0])
}
