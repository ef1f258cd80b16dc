// A node holds values that only proofs can read, so it has no `==`. This gives all of the others.

import ../../tree/messages { Messages }
import ../../tree/node { Child, Node }
import ../../tree/record { Link }

pub data StubFields { link: Link, level: u32, has_deletions: Bool, peeks: Size }

pub data Fields {
  level: u32,
  messages: Messages,
  pivots: List<u64>,
  children: List<StubFields>,
  link: Link?,
  last_used: Size,
}

pub fn fields(node: Node) -> Fields {
  Fields {
    level: node.level,
    messages: node.messages,
    pivots: node.pivots,
    children: stubs(node.children),
    link: node.link,
    last_used: node.last_used,
  }
}

pub fn stubs(children: [Child]) -> List<StubFields> {
  children.map(child => {
    :stored(stub) = child else panic("these tests cache no children")
    StubFields {
      link: stub.link,
      level: stub.level,
      has_deletions: stub.has_deletions,
      peeks: stub.peeks,
    }
  })
}
