// Names that wrap without inviting a new misspelling.
import ../rules/policy { line_room }

// A name breaks at a space or after its slash. Only a word that's too long for any booking may
// break elsewhere, so that it stays on the screen.
pub view NameText(name: Str) {
  live fields = name.split('/').list()

  <span class="name-text">
    for at, field in @fields key at {
      words = field.split(' ').list()
      for place, word in words key place {
        is_last = place == words.size - 1
        has_slash = is_last and at < @fields.size - 1
        <span class="word" class.overlong={word.size > line_room}>
          {word} if has_slash { "/" }
        </span>
        if has_slash { <wbr/> } else if not is_last { " " }
      }
    }
  </span>
}

// Draws a text that may mention `names`, in that order.
pub view TextWithNames(text: Str, names: [Text]) {
  if names.first() is some(name) and text.cut_text(name) is (before, some(after)) {
    {before}
    <NameText name={name}/>
    <TextWithNames text={after} names={names[1..]}/>
  } else {
    {text}
  }
}
