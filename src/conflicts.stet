// Decides which clues the tree follows, when no tree explains them all. It takes the three steps of
// README.md's "When flaws conflict", and uses its words. Clues conflict if no tree explains them
// all. Two that clash always do, and so may three or more of which no two clash.
//
// If several clues have the same findings, the first stands for them all.
part of grouping

// Step 3 gets as many searches for a tree as were made before it, and this many more. On a list
// that's mostly conflicts, trying every exchange would take hundreds of times as long as the rest.
const spare_searches = 200

// Its sets are of ClueIds.
type Contest {
  inspection: read Inspection,
  clues: [Clue],
  // For each clue, how many it stands for.
  weights: List<Size>,
  // For each clue, those that it clashes with.
  clashes: List<BitSet>,
  // How many searches for a tree have been made.
  searches: Size = 0,
}
  claim are_coherent(@clues, @inspection.prints.size)

// Returns clues that have a tree, and that wouldn't with any other added.
fn clues_to_follow(inspection: Inspection, clues: [Clue]) -> List<ClueId> {
  proved require are_coherent(clues, inspection.prints.size)

  weights = weights_of(clues)
  distinct = List.filled_by(clues.size, id => ClueId(id)).filter(id => weights[id] > 0)

  // Those that fit any tree stay out, so that they can't even change how many searches are left.
  contested = distinct.filter(id => not clues[id].fits_any_tree())
  var contest = Contest { inspection, clues, weights, clashes: clashes_among(clues, contested) }
  contest.decide(contested).list() + distinct.filter(id => clues[id].fits_any_tree())
}

fn weights_of(clues: [Clue]) -> List<Size> {
  var weights = List.filled(clues.size, Size(0)), firsts = Map<List<Finding>, ClueId>()
  for id, clue in clues { weights[firsts.get_or_insert(clue.findings, id)] += 1 }
  weights
}

fn clashes_among(clues: [Clue], contested: [ClueId]) -> List<BitSet> {
  var clashes = List.filled(clues.size, BitSet.new())
  for done, later in contested {
    for earlier in contested[..done] {
      if clues[later].spread.relation_to(clues[earlier].spread) is :clashing {
        clashes[later].add(earlier)
        clashes[earlier].add(later)
      }
    }
  }

  clashes
}

// Returns the clues to follow.
fn Contest.decide(edit self, contested: [ClueId]) -> BitSet {
  if @leave_out_one(contested) is some(others) { return others }

  order = @order_of_trust(contested)
  var followed = BitSet.new()
  @take_in_order(order, edit followed)
  @exchange_for_more(order, edit followed)
  followed
}

// Step 1. If leaving out one flaw would settle every conflict, returns all the other clues. If
// several would, the last is left out. A clue that stands for several flaws isn't one flaw.
fn Contest.leave_out_one(edit self, contested: [ClueId]) -> BitSet? {
  all = BitSet.of(contested)
  single = contested.filter(id => @weights[id] == 1)
  last = try @each_that_settles(all, single).last()
  without(all, [last])
}

// Step 2 begins with this order. The most trusted come first, and among equals the earlier.
fn Contest.order_of_trust(self, contested: [ClueId]) -> List<ClueId> {
  doubts = List.filled_by(@clues.size, id => @doubt(id))
  contested.sorted_by(id => doubts[id])
}

// How many clues clash with this one for each that supports it, counting itself. To support it, a
// clue has to agree with it and clash with all that it does. Missing footage can make a clue agree
// with one side when it would fit the other just as well.
fn Contest.doubt(self, id: ClueId) -> F64 {
  // A supporter clashes with every opponent, so the clashes of any one of those include them all.
  opponent = @clashes[id].last() else return 0.0
  supporters = @clashes[opponent].list().filter(other => {
    @clues[id].spread.relation_to(@clues[other].spread) is :agreeing
      and @clashes[other].has_all(@clashes[id])
  })

  F64(@weight_of(@clashes[id].list())) / F64(@weight_of(supporters))
}

// Step 2. Follows each clue in turn, unless it conflicts with those that are followed. Trying half
// at a time has the same result as one at a time, and is much quicker when most fit.
fn Contest.take_in_order(edit self, order: [ClueId], edit followed: BitSet) {
  waiting = order.filter(id => not followed.has(id) and not @clashes[id].has_any(followed))
  if waiting.is_empty() { return }

  all = along_with(followed, waiting)
  if @have_tree(all) {
    followed = all
  } else if waiting.size > 1 {
    half = waiting.size / 2
    @take_in_order(waiting[..half], edit followed)
    @take_in_order(waiting[half..], edit followed)
  }
}

// Step 3. Drops a clue for a greater number that it alone keeps out, until there's none to drop or
// the searches run out. The order of trust can't see to that, since it only knows of clashes.
fn Contest.exchange_for_more(edit self, order: [ClueId], edit followed: BitSet) {
  max_searches = 2 * @searches + spare_searches
  while @exchange_round(order, edit followed, max_searches) { @take_in_order(order, edit followed) }
}

// Goes once through the clues that are left out, and returns whether it made any exchange. A
// blocker is a followed clue that alone keeps one of them out.
fn Contest.exchange_round(
  edit self,
  order: [ClueId],
  edit followed: BitSet,
  max_searches: Int,
) -> Bool {
  var kept_out_by = Map<ClueId, List<ClueId>>(), has_changed = false
  for left_out in order {
    if @searches >= max_searches { break }
    if followed.has(left_out) or @clashes[left_out].count_shared(followed) > 1 { continue }
    conflict = @conflict_in(along_with(followed, [left_out])) else {
      followed.add(left_out)  // An earlier exchange has made room for it.
      continue
    }

    blockers = @each_that_settles(BitSet.of(conflict), conflict.filter(id => id != left_out))
    for _, blocker in reverse blockers {
      edit kept_out = kept_out_by.get_or_insert(blocker, [])
      kept_out.push(left_out)
      followed = @exchanged(followed, blocker, kept_out) else continue
      has_changed = true
      break
    }
  }

  has_changed
}

// Returns none unless more clues would be followed than are now.
fn Contest.exchanged(edit self, followed: BitSet, blocker: ClueId, kept_out: [ClueId]) -> BitSet? {
  if @weight_of(kept_out) <= @weights[blocker] { return none }

  var after = without(followed, [blocker])
  @take_in_order(kept_out, edit after)
  if @weight_of(after.list()) > @weight_of(followed.list()) { after } else { none }
}

// Returns each candidate without which the other conflicting clues have a tree. If leaving out many
// isn't enough, no one of them is, so most are ruled out together.
fn Contest.each_that_settles(edit self, conflicting: BitSet, candidates: [ClueId]) -> List<ClueId> {
  if not @have_tree(without(conflicting, candidates)) { return [] }
  if candidates.size <= 1 { return copy candidates }

  half = candidates.size / 2
  @each_that_settles(conflicting, candidates[..half])
    + @each_that_settles(conflicting, candidates[half..])
}

// Most conflicts are clashes, which take no search to find.
fn Contest.have_tree(edit self, chosen: BitSet) -> Bool {
  not chosen.list().any(id => @clashes[id].has_any(chosen)) and @conflict_in(chosen) is none
}

// Returns some of the chosen clues that conflict among themselves, or none if they have a tree.
fn Contest.conflict_in(edit self, chosen: BitSet) -> List<ClueId>? {
  open = chosen.list()
  if open.any(id => id >= @clues.size) { panic("only clues are chosen") }

  @searches += 1
  find_conflict(@inspection, @clues, Group { prints: @inspection.print_ids(), open })
}

fn Contest.weight_of(self, chosen: [ClueId]) -> Int { chosen.sum(id => Int(@weights[id])) }

fn along_with(chosen: BitSet, more: [ClueId]) -> BitSet {
  var all = copy chosen
  for id in more { all.add(id) }
  all
}

fn without(chosen: BitSet, dropped: [ClueId]) -> BitSet {
  var rest = copy chosen
  for id in dropped { rest.remove(id) }
  rest
}
