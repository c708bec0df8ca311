// A field for an institution's name, which suggests those in the book and accepts any other.
import editing { Draft }
import text_search
import widgets/combobox
import ../../share/directory { InstitutionName, NameIndex, Names }

const most_suggestions = 8

pub view InstitutionField(
  label: Str,
  names: Names,
  edit name: Draft<InstitutionName>,
  field: HtmlName? = none,
) {
  live typed = Text(@name.text())
  live matches = names.by_id.values().filter(it => text_search.contains(it, @typed)).sorted()
  live list =
    combobox.choices(@matches[..min(@matches.size, most_suggestions)], on.pick: @name.set(value))
  live index = NameIndex(names)
  var earlier_index = @index

  // An institution's old name would otherwise be saved as a new institution.
  task follow_renaming {
    restart on names

    meant = @earlier_index.find(@typed)
    @earlier_index = @index
    if meant is some(id) and @index.find(@typed) != id { @name.set(names.of(id)) }
  }

  <div>
    <label>
      {label}
      // This isn't a Combobox, since the page forgets a pick in one that has a name.
      <input
        role="combobox"
        aria-label={label}
        name={field}
        aria-autocomplete="list"
        aria-controls={@list.id}
        aria-expanded={@list.is_showing}
        aria-activedescendant={@list.active_id}
        autocomplete="off"
        value={edit @name}
        on.input={@list.start_over()}
        on.keydown={_ = @list.press(event)}
        on.blur={@list.close()}
        on.click={@list.open()}
      />
      <combobox.Listbox list={@list} no_options={if @typed.is_empty() { "" } else { "No matches" }}>
        view row(suggestion) { {suggestion} }
      </combobox.Listbox>
      if not @typed.is_blank() and @index.find(@typed) is none {
        <small>"This will be added as a new institution."</small>
      }
    </label>
  </div>
}
