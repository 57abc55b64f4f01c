// The form at the end of the tidied macro, beside the form at the end of the original recording.
import extra/data_table
import ../state/project

pub view Comparison() {
  live columns = [
    data_table.column("part", "Part", sortable: false, width: 104),
    data_table.column("original", "Original recording", sortable: false),
    data_table.column("tidied", "Tidied macro", sortable: false),
  ]
  live table = data_table.table(project.comparison, row => row.part, @columns, is_paged: false)

  <section id="comparison" class="comparison sheet panel" aria-label="The final form">
    <header>
      <h2>"The final form"</h2>
      if project.differences == 0 {
        <p>"It’s identical to the original, down to the focus and the selection."</p>
      } else {
        <p>
          "Your edits changed {project.differences.with_noun("part", "parts")} of it. The automatic tidying changed none."
        </p>
      }
    </header>
    <data_table.Table
      table={@table}
      label="The final form, before and after"
      style.max-height="27rem"
    >
      view cell(row, field) {
        text = @table.cell_text(row, field)
        if row.differs and field == "tidied" { <mark>{text}</mark> } else { <span>{text}</span> }
      }
    </data_table.Table>
  </section>
}
