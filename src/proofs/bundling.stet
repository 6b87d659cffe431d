// Why the bundles make just those sets that have the right lines.
part of conditions

spec fn union_of(sets: [LineSet]) -> LineSet {
  last = sets.last() else return 0
  union_of(sets[..sets.size - 1]) | last
}

// None is empty, and no two share a line.
spec fn are_apart(sets: [LineSet]) -> Bool {
  last = sets.last() else return true
  earlier = sets[..sets.size - 1]
  last != 0 and last & union_of(earlier) == 0 and are_apart(earlier)
}

spec fn splits_none(set: LineSet, bundles: [LineSet]) -> Bool {
  last = bundles.last() else return true
  (last & set == 0 or last & ~set == 0) and splits_none(set, bundles[..bundles.size - 1])
}

pub spec fn Bundles.lines(self) -> LineSet { @taken | union_of(@open) }

pub spec fn Bundles.are_separate(self) -> Bool {
  are_apart(@open) and @taken & union_of(@open) == 0
}

pub spec fn Bundles.admit(self, set: LineSet) -> Bool {
  @taken & ~set == 0 and splits_none(set, @open)
}

// The set is the lines that are taken, and some of the open bundles.
pub spec fn Bundles.make(self, set: LineSet) -> Bool { set & ~@lines() == 0 and @admit(set) }

pub spec fn Bundles.suit(self, given: Conditions, line_count: Int) -> Bool {
  every set: LineSet {
    if set < 1 << max(line_count, 0) { @make(set) == given.allow_lines_of(set) }
  }
}

pub proof fn last_bundle_is_out_or_in(bundles: Bundles, without: Bundles, with_last: Bundles) {
  spec n = bundles.open.size - 1

  require n >= 0,
    bundles.are_separate(),
    without.open == bundles.open[..n],
    with_last.open == without.open
  require without.taken == bundles.taken, with_last.taken == bundles.taken | bundles.open[n]

  claim without.are_separate() and with_last.are_separate() and bundles.taken & bundles.open[n] == 0
  claim without.lines() <= bundles.lines() and with_last.lines() == bundles.lines()
  claim every set: LineSet {
    Int(bundles.make(set)) == Int(without.make(set)) + Int(with_last.make(set))
  } by {
    (last, rest) = (bundles.open[n], union_of(without.open))
    prove last != 0 and last & rest == 0 and union_of(bundles.open) == rest | last
    prove splits_none(set, bundles.open)
      == ((last & set == 0 or last & ~set == 0) and splits_none(set, without.open))
    prove without.make(set) == (bundles.make(set) and last & set == 0)
    prove with_last.make(set) == (bundles.make(set) and last & ~set == 0)
  }
}

proof fn sets_go_by_their_lines(a: LineSet, b: LineSet) {
  claim (a & b == 0) == every i in 0..64 { not (has_bit(a, i) and has_bit(b, i)) }
  claim (a & ~b == 0) == every i in 0..64 {
    if has_bit(a, i) { has_bit(b, i) }
  }
}

// A match that has the first line has to have the second.
spec fn Conditions.link(self, i: Int, j: Int) -> Bool {
  invoices = @invoices_to_keep_whole else []
  not has_bit(@ruled_out, j)
    and (i == j
      or (0 <= i < invoices.size and 0 <= j < invoices.size and invoices[i] == invoices[j]))
}

// The set breaks no condition by having or lacking any of these lines, none of which is ruled out.
spec fn Conditions.allow_among(self, set: LineSet, lines: LineSet) -> Bool {
  every i in 0..64 {
    if has_bit(lines, i) {
      if has_bit(set, i) {
        every j in 0..64 {
          if @link(i, j) { has_bit(set, j) }
        }
      } else {
        not has_bit(@required, i)
      }
    }
  }
}

// These are the lines whose bundles end before the line.
spec fn Conditions.end_before(self, lines: LineSet, line: Int) -> Bool {
  every i in 0..64 {
    has_bit(lines, i)
      == (i < line and not has_bit(@ruled_out, i) and every j in line..64 { not @link(i, j) })
  }
}

spec fn Conditions.is_bundle_of(self, bundle: LineSet, line: Int) -> Bool {
  0 <= line < max_file_lines and every j in 0..64 { has_bit(bundle, j) == @link(line, j) }
}

proof fn bundle_ends_once(given: Conditions, done: LineSet, bundle: LineSet, line: Int) {
  require given.end_before(done, line), given.is_bundle_of(bundle, line)
  claim if bundle >> line == 1 {
    bundle & done == 0 and given.end_before(done | bundle, line + 1)
  } else {
    given.end_before(done, line + 1)
  }

  prove (bundle >> line == 1)
    == (has_bit(bundle, line) and every j in 0..64 { j <= line or not has_bit(bundle, j) })

  sets_go_by_their_lines(bundle, done)
}

proof fn bundle_is_all_or_nothing(given: Conditions, done: LineSet, bundle: LineSet, line: Int) {
  require given.is_bundle_of(bundle, line)
  claim every set: LineSet {
    given.allow_among(set, done | bundle)
      == (given.allow_among(set, done)
        and (bundle & ~set == 0 or (bundle & set == 0 and bundle & given.required == 0)))
  } by {
    sets_go_by_their_lines(bundle, set)
    sets_go_by_their_lines(bundle, given.required)
    prove every i in 0..64 {
      every j in 0..64 {
        if has_bit(bundle, i) { given.link(i, j) == has_bit(bundle, j) }
      }
    }

    prove given.allow_among(set, bundle)
      == (bundle & ~set == 0 or (bundle & set == 0 and bundle & given.required == 0))
    prove given.allow_among(set, done | bundle)
      == (given.allow_among(set, done) and given.allow_among(set, bundle))
  }
}

proof fn bundle_is_added(before: Bundles, after: Bundles, bundle: LineSet, is_taken: Bool) {
  require before.are_separate(), bundle != 0, bundle & before.lines() == 0
  require after.taken == if is_taken { before.taken | bundle } else { before.taken }
  require if is_taken { after.open == before.open } else { after.open == before.open + [bundle] }

  claim after.are_separate() and after.lines() == before.lines() | bundle
  claim every set: LineSet {
    after.admit(set)
      == (before.admit(set) and (bundle & ~set == 0 or (bundle & set == 0 and not is_taken)))
  }

  prove is_taken or after.open[..after.open.size - 1] == before.open
}

proof fn every_bundle_has_ended(given: Conditions, done: LineSet, line_count: Int) {
  require given.are_about(line_count), given.end_before(done, line_count)
  claim done < 1 << line_count
  claim every set: LineSet {
    if set < 1 << line_count {
      given.allow_lines_of(set) == (set & ~done == 0 and given.allow_among(set, done))
    }
  } by {
    prove every i in 0..64 {
      if i >= line_count { not has_bit(set, i) and not has_bit(given.required, i) }
    }
  }

  prove every i in 0..64 {
    has_bit(done, i) == (i < line_count and not has_bit(given.ruled_out, i))
  }
}
