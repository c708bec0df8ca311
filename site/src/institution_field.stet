// A field for an institution's name, which suggests those in the book and accepts any other.
import editing { Draft }
import text_search
import widgets/combobox { Combobox }
import ../../share/directory { InstitutionName, NameIndex, Names }

const most_suggestions = 8

pub view InstitutionField(label: Str, names: Names, edit name: Draft<InstitutionName>) {
  live typed = Text(@name.text())
  live matches = names.by_id.values().filter(it => text_search.contains(it, @typed)).sorted()
  live index = NameIndex(names)
  var earlier_index = @index

  // An institution's old name would otherwise be saved as a new institution.
  task follow_renaming {
    restart on names

    meant = @earlier_index.find(@typed)
    @earlier_index = @index
    if meant is some(id) and @index.find(@typed) != id { @name.set(names.of(id)) }
  }

  <div>
    <label>
      {label}
      <Combobox
        aria-label={label}
        text={@typed}
        options={@matches[..min(@matches.size, most_suggestions)]}
        form-part={edit @name}
        on.input={editing.enter(edit @name, value)}
        on.pick={@name.set(value)}
      >
        view row(suggestion) { {suggestion} }
      </Combobox>
      if not @typed.is_blank() and @index.find(@typed) is none {
        <small>"This will be added as a new institution."</small>
      }
    </label>
  </div>
}
