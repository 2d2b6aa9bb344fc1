// A text field that offers what has been typed before, so that one thing keeps one spelling.
import text_search
import widgets/combobox

pub view SuggestingField(label: Str, edit text: Text, known: List<Text>, on.pick: Text) {
  live options = matching(known, @text)

  <label>
    {label}
    <combobox.Combobox
      autofocus
      required
      maxlength="80"
      text={@text}
      options={@options}
      on.input={@text = value}
      on.pick={
        @text = value
        on.pick(value)
      }
    >
      view row(option) { {option} }
    </combobox.Combobox>
  </label>
}

fn matching(known: [Text], typed: Str) -> List<Text> {
  var found = List<Text>()
  for name in known {
    if text_search.contains(name, typed) and not found.has(name) { found.push(name) }
  }

  found
}
