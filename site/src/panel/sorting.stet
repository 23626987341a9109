// The panel at the end of the season.
import fields
import icons { Icon }
import extra/data_table
import ../game
import ../presses
import ../rules/harvest { Grade, Harvest }
import ../words
import ./controls { Controls }
import ./patches { Patches }

pub view Sorting(harvest: Harvest) {
  <section class="stack">
    if harvest.is_finished() {
      <Verdict score={harvest.score()}/>
    } else {
      <h2>"Sort the harvest"</h2>
      <p>
        "Gather each patch as you pass, and every potato goes to the sack for its grade. "
        <strong class="left">"{harvest.on_the_ground().size} to go."</strong>
      </p>
      <Controls verb="Gather">
        <button disabled={game.is_paused} on.click={game.gather_the_rest()}>
          <Icon name={icons.fast_forward}/>"Gather all"
        </button>
      </Controls>
    }
    <Sacks harvest={harvest}/>
    if harvest.is_finished() {
      <button on.click={presses.start_season(game.season.number)}>"Play this one again"</button>
      <Patches/>
    }
  </section>
}

view Verdict(score: Int) {
  // The heading takes the focus, since a button would be pressed by someone who's still tapping.
  <h2 tabindex="-1" autofocus>{words.verdict(score)}</h2>

  // Next season is beside the score, where it's in view on a phone.
  <div class="result">
    <p class="score"><strong>"{score}"</strong>" out of 100"</p>
    <button
      class="primary"
      disabled={presses.is_next_season_held_off}
      on.click={presses.start_season(game.next_number)}
    >
      "Next season"
    </button>
  </div>
}

data SackRow { grade: Grade, worth: Int, count: Int }
SackRow is fields.Fields

view Sacks(harvest: Harvest) {
  live rows =
    Grade.all.map(grade => SackRow { grade, worth: grade.worth, count: harvest.sack(grade).size })
  live columns = [
    data_table.column("grade", "Sack", sortable: false),
    data_table.column("worth", "Worth", sortable: false, numeric: true),
    data_table.column("count", "Count", sortable: false, numeric: true),
  ]
  live table = data_table.table(@rows, row => row.grade.name, @columns)

  <data_table.Table table={@table} label="Sacks" cards={false} class="sacks">
    view cell(row, field) {
      match field {
        "grade" => <div>
          <strong class="grade {row.grade.name}">{row.grade.label}</strong>
          <small>{words.limits(row.grade)}</small>
        </div>
        "worth" => "{row.worth}"
        else => <strong class="count">"{row.count}"</strong>
      }
    }
  </data_table.Table>
}
