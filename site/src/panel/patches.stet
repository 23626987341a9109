// How each patch is doing, and where its potatoes would be sorted now.
import fields
import extra/data_table
import ../game
import ../rules/harvest { Grade }
import ../rules/potato { patch_count }
import ../rules/survey { survey_of }

data PatchRow { patch: Int }
PatchRow is fields.Fields

pub view Patches() {
  live surveys = List.filled_by(patch_count, patch => survey_of(game.season.field, patch))
  live columns = [
    data_table.column("patch", "Patch", sortable: false),
    data_table.column("water", "Water", sortable: false, numeric: true, has_data: false),
    data_table.column("damage", "Damage", sortable: false, numeric: true, has_data: false),
    data_table.column("sacks", "Sacks", sortable: false, has_data: false),
  ]
  live table = data_table.table(
    List.filled_by(patch_count, patch => PatchRow { patch }),
    row => "{row.patch}",
    @columns,
  )

  <data_table.Table table={@table} label="Patches" cards={false} class="patches">
    view cell(row, field) {
      found = @surveys[row.patch]
      match field {
        "patch" => <span>
          <strong class="patch-number">"{row.patch + 1}"</strong>" {found.kind.name}"
        </span>
        "water" => "{found.water_percent}%"
        "damage" => "{found.damage_percent}%"
        else => for grade in Grade.all {
          count = found.counts[Int(grade)]
          if count > 0 {
            <div class="grade {grade.name}">"{count} {grade.label}"</div>
          }
        }
      }
    }
  </data_table.Table>
}
