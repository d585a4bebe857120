// Decides which clues the tree follows, when no tree explains them all.
//
// A clue is known here by its position. If several have the same findings, the first stands for
// them all.
part of grouping

// Exchanges get as many searches for a tree as were made before them, and this many more. On a list
// that's mostly conflicts, trying them all would take hundreds of times as long as the rest.
const spare_searches = 200

type Contest {
  inspection: read Inspection,
  clues: [Clue],
  // For each clue, how many it stands for.
  weights: List<Size>,
  // For each clue, those that it clashes with.
  rivals: List<BitSet>,
  searches: Size = 0,
}
  claim are_coherent(@clues, @inspection.prints.size)

// Returns clues that have a tree, and that wouldn't with any other added.
fn clues_to_follow(inspection: Inspection, clues: [Clue]) -> List<Size> {
  proved require are_coherent(clues, inspection.prints.size)

  weights = weights_of(clues)
  distinct = List.filled_by(clues.size, at => Size(at)).filter(at => weights[at] > 0)

  // Those that fit any tree stay out, so that they can't even change how many searches are left.
  entrants = distinct.filter(at => not clues[at].fits_any_tree())
  var contest = Contest { inspection, clues, weights, rivals: rivals_among(clues, entrants) }
  contest.winners(entrants).list() + distinct.filter(at => clues[at].fits_any_tree())
}

fn weights_of(clues: [Clue]) -> List<Size> {
  var weights = List.filled(clues.size, Size(0)), firsts = Map<List<Finding>, Size>()
  for at, clue in clues { weights[firsts.get_or_insert(clue.findings, at)] += 1 }
  weights
}

fn rivals_among(clues: [Clue], entrants: [Size]) -> List<BitSet> {
  var rivals = List.filled(clues.size, BitSet.new())
  for done, later in entrants {
    for earlier in entrants[..done] {
      if clues[later].spread.relation_to(clues[earlier].spread) is :clashing {
        rivals[later].add(earlier)
        rivals[earlier].add(later)
      }
    }
  }

  rivals
}

fn Contest.winners(edit self, entrants: [Size]) -> BitSet {
  everyone = BitSet.of(entrants)
  if @culprits(everyone, entrants.filter(at => @weights[at] == 1)).last() is some(latest) {
    return without(everyone, [latest])
  }

  doubts = List.filled_by(@clues.size, at => @doubt(at))
  order = entrants.sorted_by(at => doubts[at])
  var followed = BitSet.new()
  @add_what_fits(order, edit followed)

  limit = 2 * @searches + spare_searches
  while @make_exchanges(order, edit followed, limit) { @add_what_fits(order, edit followed) }
  followed
}

// How many clues clash with this one for each that supports it, counting itself. To support it, a
// clue has to agree with it and clash with all of its rivals. Missing footage can make a clue agree
// with one side when it would fit the other just as well.
fn Contest.doubt(self, at: Size) -> F64 {
  rival = @rivals[at].last() else return 0.0
  supporters = @rivals[rival].list().filter(other => {
    @clues[at].spread.relation_to(@clues[other].spread) is :agreeing
      and @rivals[other].has_all(@rivals[at])
  })

  F64(@weight_of(@rivals[at].list())) / F64(@weight_of(supporters))
}

// Follows each candidate in turn, unless that would leave no tree. Trying half at a time has the
// same result as one at a time, and is much quicker when most fit.
fn Contest.add_what_fits(edit self, candidates: [Size], edit followed: BitSet) {
  hopefuls = candidates.filter(at => not followed.has(at) and not @rivals[at].has_any(followed))
  if hopefuls.is_empty() { return }

  all = along_with(followed, hopefuls)
  if @have_tree(all) {
    followed = all
  } else if hopefuls.size > 1 {
    half = hopefuls.size / 2
    @add_what_fits(hopefuls[..half], edit followed)
    @add_what_fits(hopefuls[half..], edit followed)
  }
}

// Drops a clue for a greater number that it alone keeps out, and returns whether it did so for any.
// The order of trust can't see to that, since clues can conflict though no two of them clash.
fn Contest.make_exchanges(edit self, order: [Size], edit followed: BitSet, limit: Int) -> Bool {
  var kept_out_by = Map<Size, List<Size>>(), has_changed = false
  for hopeful in order {
    if @searches >= limit { break }
    if followed.has(hopeful) or @rivals[hopeful].count_shared(followed) > 1 { continue }
    knot = @knot_in(along_with(followed, [hopeful])) else {
      followed.add(hopeful)  // An earlier exchange has made room for it.
      continue
    }

    for _, culprit in reverse @culprits(BitSet.of(knot), knot.filter(at => at != hopeful)) {
      edit kept_out = kept_out_by.get_or_insert(culprit, [])
      kept_out.push(hopeful)
      followed = @exchanged(followed, culprit, kept_out) else continue
      has_changed = true
      break
    }
  }

  has_changed
}

// Returns none unless more clues would be followed than are now.
fn Contest.exchanged(edit self, followed: BitSet, culprit: Size, kept_out: [Size]) -> BitSet? {
  if @weight_of(kept_out) <= @weights[culprit] { return none }

  var after = without(followed, [culprit])
  @add_what_fits(kept_out, edit after)
  if @weight_of(after.list()) > @weight_of(followed.list()) { after } else { none }
}

// Returns each suspect without which the other conflicting clues have a tree. If leaving out many
// isn't enough, none of those is a culprit, so most are cleared together.
fn Contest.culprits(edit self, conflicting: BitSet, suspects: [Size]) -> List<Size> {
  if not @have_tree(without(conflicting, suspects)) { return [] }
  if suspects.size <= 1 { return copy suspects }

  half = suspects.size / 2
  @culprits(conflicting, suspects[..half]) + @culprits(conflicting, suspects[half..])
}

// Most conflicts are clashes, which take no search to find.
fn Contest.have_tree(edit self, chosen: BitSet) -> Bool {
  not chosen.list().any(at => @rivals[at].has_any(chosen)) and @knot_in(chosen) is none
}

fn Contest.knot_in(edit self, chosen: BitSet) -> List<Size>? {
  open = chosen.list()
  if open.any(at => at >= @clues.size) { panic("only clues are chosen") }

  @searches += 1
  find_knot(@inspection, @clues, Group { prints: @inspection.print_ids(), open })
}

fn Contest.weight_of(self, chosen: [Size]) -> Int { chosen.sum(at => Int(@weights[at])) }

fn along_with(chosen: BitSet, more: [Size]) -> BitSet {
  var all = copy chosen
  for at in more { all.add(at) }
  all
}

fn without(chosen: BitSet, dropped: [Size]) -> BitSet {
  var rest = copy chosen
  for at in dropped { rest.remove(at) }
  rest
}
