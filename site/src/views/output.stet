// The tidied event list, to read, copy or download.
import browser
import icons { Icon }
import extra/code_view
import extra/data_table
import widgets/tabs
import ../rules/listing { Entry, as_json, entries_of, lines_of }
import ../state/project

table Format | label: Str {
  rows       | "Table"
  json       | "JSON"
}

pub view Output() {
  var format = Format.rows

  live entries = entries_of(project.tidied)
  live presses = project.tidied.events.count(event => event.action.pressed() is not none)
  live releases = project.tidied.events.count(event => event.action.released() is not none)

  <section class="output sheet panel" aria-label="The tidied events">
    <header>
      <div>
        <h2>"The tidied events"</h2>
        <p>
          "{@presses.with_noun("press", "presses")} and {@releases.with_noun("release", "releases")}"
        </p>
      </div>
      <tabs.Tabs
        id="formats"
        aria-label="Format"
        items={Format.all}
        selected={@format}
        on.select={@format = value}
      >
        view label(each) { {each.label} }
      </tabs.Tabs>
      <button on.click={Files.download(File([as_json(@entries)], "macro.json"))}>
        <Icon name={icons.download}/>"Download"
      </button>
    </header>
    <tabs.Panel id="formats">
      match @format {
        :rows => <EventTable entries={@entries}/>
        :json => <code_view.Code text={as_json(@entries)} title="macro.json"/>
      }
    </tabs.Panel>
  </section>
}

view EventTable(entries: [Entry]) {
  live columns = [
    data_table.column("at", "Time (ms)", sortable: false, width: 96, numeric: true),
    data_table.column("kind", "Event", sortable: false, width: 160),
    data_table.column("target", "Key or place", sortable: false, width: 120),
    data_table.column("meaning", "Meaning", sortable: false, cell_class: "wrap"),
  ]
  live table =
    data_table.table(lines_of(entries), line => "{line.number}", @columns, is_paged: false)

  <data_table.Table
    table={@table}
    label="Events"
    empty="There are no events."
    cards={false}
    style.max-height="27rem"
  />
}
