// Keeps what's new in an updated record from being upgraded.

import format { Layout }
import ./formats { is_blank }
import ./layouts
import ./nodes { Node }
import ./readers { Reading }

internal type Versions { layout: read Layout, todays_types: Set<Int> }

internal fn Versions.new(layout: Layout) -> Versions {
  Versions { layout, todays_types: layouts.todays_types(layout) }
}

// Has a new object state today's version of its type, in place of any that it was saved with.
internal fn Versions.make_todays(self, readings: [Reading], edit object: Node) {
  if not @layout.has_versions { return }
  version = readers.holder(@layout, readings, :node(object))?.version else 1
  object.set_version(version)
}

// Whether a new member is filled in, and is read by a record type that today's no longer uses. That
// happens inside a saved object of an older version, whose `upgrade` would then convert it.
internal fn Versions.would_upgrade(self, readings: [Reading], member: read Node?) -> Bool {
  readings.any(reading => reading.source is :field(owner, _) and not @todays_types.has(owner))
    and member is some(node)
    and not node.texts().all(is_blank)
}
