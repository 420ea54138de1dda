// What a step declares about names.

// A step first reads, then erases and then defines. So "x = x + 1" reads the x from above, and a
// name that a step both erases and defines ends up defined.
pub type Step {
  pub readonly reads: Set<Text>,
  pub readonly defines: Set<Text>,
  pub readonly erases: Set<Text>,
}

pub Step is Equal

// Names are compared byte for byte, and one that's repeated in a list counts once.
pub fn Step.new(reads: [Text] = [], defines: [Text] = [], erases: [Text] = []) -> Step {
  Step { reads: Set.of(reads), defines: Set.of(defines), erases: Set.of(erases) }
}

// A writer of a name is a step that defines or erases it.
pub type Role = reader | writer

internal fn Step.names(self, role: Role) -> Set<Text> {
  match role {
    :reader => @reads
    :writer => @defines.union(@erases)
  }
}
