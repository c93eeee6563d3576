// Laws that take several calls to state. Each operation's own claims are beside its code.
import ./knownbits { KnownBits }

pub proof fn joins_ignore_order_and_grouping(a: KnownBits, b: KnownBits, c: KnownBits) {
  require a.width == b.width, b.width == c.width

  claim a.join(b) == b.join(a)
  claim a.join(b).join(c) == a.join(b.join(c))
  claim a.join(a) == a
}
