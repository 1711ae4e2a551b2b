// The season's record, with a row for each dawn.
import fields
import extra/data_table
import ../rules/season { Entry }

pub data Row { night: Int, released: Int, returned: Int, chased: Int }
pub Row is fields.Fields

const columns = [
  data_table.column("night", "Night", numeric: true),
  data_table.column("released", "Released", numeric: true),
  data_table.column("returned", "Returned", numeric: true),
  data_table.column("chased", "Chased away", numeric: true),
]

pub view Journal(entries: [Entry]) {
  live rows = List.filled_by(entries.size, at => {
    Row {
      night: at + 1,
      released: entries[at].released,
      returned: entries[at].returned,
      chased: entries[at].chased,
    }
  })

  live table = data_table.table(@rows, row => "{row.night}", columns, is_paged: false)

  <data_table.Table table={@table} label="Journal" empty="The bird hasn't been yet." cards={false}/>
}
