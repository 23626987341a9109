// The seasons that have been reached, to choose from.
import fields
import extra/data_table
import widgets/dialog
import ../game
import ../rules/season { Number }
import ../saved_progress

// With more seasons than this, the list is too long to Tab through, and gets a search box.
const short_list = 10

data SeasonRow { number: Int, best: Int? }
SeasonRow is fields.Fields

pub view Chooser(on.choose: Number, on.close) {
  live rows = List.filled_by(saved_progress.furthest, i => SeasonRow {
    number: i + 1,
    best: saved_progress.best_in(i + 1),
  })

  live columns = [
    data_table.column("number", "Season"),
    data_table.column("best", "Best score", numeric: true, searchable: false),
  ]
  live table = data_table.table(
    @rows,
    row => "{row.number}",
    @columns,
    default_sort: "number",
    is_paged: false,
  )

  <dialog.Dialog class="chooser" aria-label="Choose a season" on.close={on.close()}>
    <div class="stack">
      <div class="row">
        <h2 tabindex="-1" autofocus>"Choose a season"</h2>
        <button class="end" on.click={on.close()}>"Close"</button>
      </div>
      if saved_progress.furthest > short_list {
        <data_table.Search table={@table} label="Find a season by its number" inputmode="numeric"/>
      }
      <data_table.Table table={@table} label="Seasons" cards={false} class="seasons">
        view cell(row, field) {
          if field == "number" {
            <button
              aria-current={row.number == game.season.number}
              on.click={on.choose(row.number)}
            >
              "Season {row.number}"
            </button>
          } else if row.best is some(best) {
            <strong>"{best}"</strong>
          } else {
            <span class="muted">"None yet"</span>
          }
        }
      </data_table.Table>
    </div>
  </dialog.Dialog>
}
