// A text field that offers what has been typed before, so that one thing keeps one spelling.
import text_search
import widgets/combobox

pub view SuggestingField(label: Str, edit text: Text, known: List<Text>, on.pick: Text) {
  live names = without_repeats(known)
  live options = @names.filter(name => text_search.contains(name, @text))

  <label>
    {label}
    <combobox.Combobox
      autofocus
      required
      maxlength="80"
      text={@text}
      options={@options}
      on.input={@text = value}
      on.pick={
        @text = value
        on.pick(value)
      }
    >
      view row(option) { {option} }
    </combobox.Combobox>
  </label>
}

fn without_repeats(names: [Text]) -> List<Text> {
  var seen = Set<Text>(), firsts = List<Text>()
  for name in names {
    if seen.add(name) { firsts.push(name) }
  }

  firsts
}
