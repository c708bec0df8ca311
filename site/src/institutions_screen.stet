// The list of institutions, and the dialog that adds or edits one.
import editing { Draft }
import icons { Icon }
import locale
import extra/data_table { DataTable }
import widgets/dialog
import ../../share/directory { Institution }
import ../../src/institutions { ListedInstitution }
import ./layout { Field, LongField, Shell }
import ./renamings { Renamings }

view InstitutionsScreen() at "/institutions" in Shell {
  live listed = await Server.institutions.list()
  live columns = [
    data_table.column("details.name", "Institution", width: 340, cell_class: "wrap", also_shows: [
      "former_names",
    ]),
    data_table.column("details.place", "Place", width: 240, cell_class: "wrap"),
    data_table.column("returned", "Returned"),
    data_table.column("held", "Held"),
    data_table.column("unexplained", "Unexplained"),
    data_table.actions_column("Edit", width: 80),
  ]
  live table = data_table.table(@listed, it => "{it.id}", @columns, default_sort: "details.name")
  var is_adding = false
  var edited_id: Int? = none

  <title>"Institutions"</title>
  <header>
    <hgroup>
      <h1>"Institutions"</h1>
      <p>
        "Everyone the office has written to, or heard of along a trail, with its items from all the collections."
      </p>
    </hgroup>
    <button class="primary" on.click={@is_adding = true}>
      <Icon name={icons.plus}/>
      "Add an institution"
    </button>
  </header>
  <DataTable table={@table} label="Institutions" empty="There are no institutions in the book yet.">
    view cell(row, field) {
      if field == "actions" {
        <button class="small" aria-label="Edit {row.details.name}" on.click={@edited_id = row.id}>
          "Edit"
        </button>
      } else if field == "details.name" {
        <Name institution={row}/>
      } else {
        "{@table.cell_text(row, field)}"
      }
    }
  </DataTable>
  if @is_adding { <NewInstitution on.close={@is_adding = false}/> }
  if @listed.first_where(it => it.id == @edited_id) is some(edited) {
    <InstitutionEditor saved={edited} on.close={@edited_id = none}/>
  }
}

view Name(institution: ListedInstitution) {
  live former = institution.former_names.map(it => "“{it}”")

  <div>
    {institution.details.name}
    if not @former.is_empty() {
      <small class="muted former">"Formerly {locale.list(@former)}"</small>
    }
  </div>
}

view NewInstitution(on.close) {
  var draft = Draft<Institution>.blank()

  <dialog.Dialog aria-label="New institution" on.close={on.close()}>
    <form
      edits={edit @draft}
      key={0}
      on.submit={
        _ = await Server.institutions.add(form)
        on.close()
      }
    >
      <h2>"New institution"</h2>
      <InstitutionFields draft={edit @draft} on.cancel={on.close()}/>
    </form>
  </dialog.Dialog>
}

pub view InstitutionEditor(saved: ListedInstitution, on.close) {
  var draft = Draft.of(saved.details)

  <dialog.Dialog aria-label="Edit institution" on.close={on.close()}>
    <form
      edits={edit @draft}
      key={saved.id}
      on.submit={
        await Server.institutions.update(saved.id, form)
        on.close()
      }
    >
      <h2>"Edit institution"</h2>
      <InstitutionFields draft={edit @draft} on.cancel={on.close()}/>
    </form>
    <Renamings renamings={saved.renamings}/>
  </dialog.Dialog>
}

view InstitutionFields(edit draft: Draft<Institution>, on.cancel) {
  <Field label="Name" value={edit @draft.name} required/>
  <Field label="Place" value={edit @draft.place} placeholder="City, state or country"/>
  <LongField
    label="Address"
    hint="Who to write to, and where."
    value={edit @draft.address}
    rows="3"
  />
  <footer>
    <button class="primary">"Save"</button>
    <button type="button" on.click={on.cancel()}>"Cancel"</button>
  </footer>
}
