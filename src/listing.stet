// Searching, filtering and sorting the tables of files.
import extra/data_table { Query }
import ../share/references
import ./state { Receipt }

pub fn matching(take files: List<Receipt>, query: Query) -> List<Receipt> {
  (search, statuses) = (references.Search(query.search), query.filter_values("status"))
  files.retain(file => statuses.is_empty() or statuses.has(file.status.name))
  files.retain(file => search.finds(file.reference, file.key))

  order = query.order("-registered_at")
  match order.field {
    "reference" => files = sorted_by_reference(files)
    else => files.sort_by(file => file.number)
  }

  if order.is_descending { files.reverse() }
  files
}

// Each sort key is worked out once, and not at each comparison.
fn sorted_by_reference(files: [Receipt]) -> List<Receipt> {
  keys = files.map(file => references.sort_key(file.key))
  List.filled_by(files.size, i => i).sorted_by(i => keys[i][..]).map(i => files[i])
}
