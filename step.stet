// What a step declares about names.

// A step first reads, then erases and then defines. So "x = x + 1" reads the x from above, and a
// name that a step both erases and defines ends up defined.
pub type Step {
  pub readonly reads: Set<Text>,
  pub readonly defines: Set<Text>,
  pub readonly erases: Set<Text>,
}

pub Step is Equal

// Names are compared byte for byte, and one that's repeated in a list counts once, where it first
// appears.
pub fn Step.new(reads: [Text] = [], defines: [Text] = [], erases: [Text] = []) -> Step {
  claim every name: Text { result.reads.has(name) == reads.has(name) }
  claim every name: Text { result.defines.has(name) == defines.has(name) }
  claim every name: Text { result.erases.has(name) == erases.has(name) }
  claim keeps_order(result.reads, reads)
  claim keeps_order(result.defines, defines)
  claim keeps_order(result.erases, erases)

  Step { reads: Set.of(reads), defines: Set.of(defines), erases: Set.of(erases) }
}

// A writer of a name is a step that defines or erases it.
pub type Role = reader | definer | writer

internal fn Step.names(self, role: Role) -> Set<Text> {
  claim every name: Text { result.has(name) == @mentions(role, name) }

  match role {
    :reader => @reads
    :definer => @defines
    :writer => @defines.union(@erases)
  }
}

internal spec fn Step.mentions(self, role: Role, name: Str) -> Bool {
  match role {
    :reader => @reads.has(name)
    :definer => @defines.has(name)
    :writer => @defines.has(name) or @erases.has(name)
  }
}

// The names are in the order in which they first appear in the list that was given.
spec fn keeps_order(names: Set<Text>, given: [Text]) -> Bool {
  every a in given {
    every b in given {
      ((names.position(a) else -1) < (names.position(b) else -1))
        == ((given.find(a) else -1) < (given.find(b) else -1))
    }
  }
}
