// A step in the proof of the claims on `add_up`.
part of records

proof fn a_part_joins_its_groups(
  groups: Map<List<Int>, Tally>,
  ids: [Int],
  id: Int,
  before: [List<Totals>],
  part: List<Totals>,
) {
  require ids.get(before.size) == id
  claim every group, _ in groups {
    earlier = parts_of(group, ids, before)
    parts_of(group, ids, before + [part]) == if group.has(id) { earlier + [part] } else { earlier }
  }
}
