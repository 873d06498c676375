import ./places { trail_to }
import ./samples { full_empire }

test "the parts of a place have different names, whether they're named together or alone" {
  empire = full_empire(each("nowhere", "moon"))
  for parent in trail_to(empire, 0)[..4] {
    parts = parent.parts(empire)
    names = part_names(empire, parts)
    expect Set.of(names).size == parts.size
    for i in [0, parts.size / 2, parts.size - 1] {
      expect part_name(empire, parent, parts[i]) == names[i]
    }
  }
}
