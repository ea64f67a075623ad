// The claims compare texts with `as_read`, as the code does, so only tests can check it.
import ../share/paper { Topic, Wording }
import ./topic_list
import ./helpers/typing { Phrase, Style }

fn topic_in(id: Str, style: Style, area: Phrase, title: Phrase) -> Topic {
  Topic { id, wording: Wording { title: style.typed(title.text), area: style.typed(area.text) } }
}

test "two topics can be listed just when they read differently" (
  area: Phrase,
  title: Phrase,
  first_style: Style,
  second_style: Style,
) {
  first = topic_in("a", first_style, area, title)
  for other in Phrase.all {
    expect topic_list.are_different([copy first, topic_in("b", second_style, area, other)])
      == (other != title)
    expect topic_list.are_different([copy first, topic_in("b", second_style, other, title)])
      == (other != area)
  }
}

// helpers/typing.tests has a few of each kind, and this tries all that Unicode has below U+10000.
test "no character reads differently in capitals, or shows if it's a control or is ignorable" {
  for code in 0..0x10000 {
    c = Char.of(code) else continue
    expect as_read(unicode.upper("{c}")) == as_read("{c}")
    if c.is_space() {
      expect as_read("a{c}b") == as_read("a b")
    } else if unicode.category(c) is :control or unicode.is_default_ignorable(c) {
      expect as_read("{c}Rene{c}\u{301}{c} I{c}\u{307}pek") == as_read("Ren\u{e9} ipek")
    }
  }
}
