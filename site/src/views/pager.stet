// A table's footer, which is left out while the table is short and all of it shows.
import fields
import extra/data_table

const one_page = data_table.Query {}.page_size

pub view Pager<T: fields.Fields + Owned + Copy>(table: data_table.table<T>) {
  if table.page_count > 1 or table.records.size > one_page { <data_table.Footer table={table}/> }
}
