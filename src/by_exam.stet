// Reading from a table that's keyed by exam and participant.
import server/store

// Returns each of this exam's rows, once, and no other.
pub fn rows_of<V: Copy + Owned, By: store.Indexes<(Text, Text), V>>(
  rows: store.Table<(Text, Text), V, store.InMemory, By>,
  exam_id: Str,
) -> List<((Text, Text), V)> {
  spec wanted = rows.entries().filter(row => row.0.0 == exam_id)
  claim identical(result, wanted)
  claim result.size == rows.count_in(:under(exam_id))

  found = rows.all().under(exam_id).to_list()

  // Both lists are in key order, so it's enough that they have the same keys.
  prove identical(found, wanted) by {
    spec keys = found.map(row => row.0)
    spec wanted_keys = wanted.map(row => row.0)
    prove every row in found {
      row.0.0 == exam_id and identical(rows.row(row.0), some(row.1))
    }

    // Each list's rows are the table's, under this exam.
    prove every row in wanted {
      row.0.0 == exam_id and identical(rows.row(row.0), some(row.1))
    }

    // So each list has the other's keys.
    prove every key in wanted_keys { keys.has(key) }
    prove every key in keys { wanted_keys.has(key) }
    same_members_sorted(keys, wanted_keys, (one, other) => one < other)
  }

  found
}
