// The lemmas that carry a macro's claims over to its list.
part of listing

proof fn same_listed_depth(
  entries: [Entry],
  events: [Event],
  count: Size,
  key: Text?,
  control: Control,
) {
  require lists(entries, events), count <= events.size, is_named(key, control)
  claim listed_depth(entries[..count], key) == depth(events[..count], control)

  if count > 0 {
    same_listed_depth(entries, events, count - 1, key, control)
    names_differ(key, control, entries[count - 1].key, events[count - 1].action.control())
  }
}

proof fn names_differ(a_name: Text?, a: Control, b_name: Text?, b: Control) {
  require is_named(a_name, a), is_named(b_name, b)
  claim (a_name == b_name) == (a == b)
}
