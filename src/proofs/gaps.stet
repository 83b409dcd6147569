part of gaps

spec fn is_grouping(over: Map<ThingId, List<Block>>, before: [Block]) -> Bool {
  (every block in before {
    over.get(block.blocked) is some(direct) and direct.has(block)
  })
    and every id, direct in over {
      every block in direct { before.has(block) and block.blocked == id }
    }
}

// Whether these are just the things that stay and that `id` leads to.
spec fn stands_in(
  before: [Block],
  leaving: Set<ThingId>,
  staying: [ThingId],
  id: ThingId,
  blockers: Blockers,
) -> Bool {
  every number, end in staying {
    blockers.all.has(number) == Links { before, leaving, is_under_only: false }.leads(id, end)
      and blockers.on_top.has(number)
        == Links { before, leaving, is_under_only: true }.leads(id, end)
  }
}

proof fn has_width(links: Links, start: ThingId, end: ThingId, width: Width) {
  claim if links.leads_within(start, end, width.things) { links.leads(start, end) }
}

proof fn has_other_widths(links: Links, block: Block, end: ThingId) {
  require links.before.has(block)
  claim every width: Width {
    if links.leads_within(block.blocker, end, width.things - 1) { links.leads(block.blocker, end) }
  } by {
    has_width(links, block.blocker, end, Width { things: width.things - 1 })
  }

  claim every width: Width {
    if links.leaving.has(block.blocked)
        and links.follows(block)
        and links.leads_within(block.blocker, end, width.things) {
      links.leads(block.blocked, end)
    }
  } by {
    has_width(links, block.blocked, end, Width { things: max(width.things, 0) + 1 })
  }
}

// A chain of any width is a first block and then another chain.
proof fn leads_one_step(links: Links, start: ThingId, end: ThingId) {
  claim links.leads(start, end)
    == if links.leaving.has(start) {
      any block in links.before {
        block.blocked == start and links.follows(block) and links.leads(block.blocker, end)
      }
    } else {
      start == end
    }

  prove every block in links.before {
    if links.leaving.has(block.blocked)
        and links.follows(block)
        and links.leads(block.blocker, end) {
      links.leads(block.blocked, end)
    }
  } by {
    has_other_widths(links, block, end)
  }
}

// A gap over `low` begins with one of its blocks whose blocker is leaving.
proof fn spans_by(links: Links, gone: [Block], low: ThingId, high: ThingId) {
  require not links.leaving.has(low), not links.leaving.has(high)
  require every block in gone {
    links.before.has(block) and block.blocked == low and links.leaving.has(block.blocker)
  }

  require every block in links.before {
    if block.blocked == low and links.leaving.has(block.blocker) { gone.has(block) }
  }

  claim links.spans(low, high)
    == any block in gone { links.follows(block) and links.leads(block.blocker, high) }
}
