// Shuffles each pair of groups, for the pair's own chance and for its junctions, in one pass.
//
// Which members change places depends only on how many there are. So pairs with the same number of
// members are run as a heat, which shares its decks.
part proofs/duels

import parallel
import ./contrast { Contrast }
import ./dealt { Dealt, in_shuffle }
import ./deck { deck_size, deck_start }
import ./junctions { Average, Group, Junctions }
import ./range { Range }
import ./shuffles { Plan }
import ./sieve { Highest, Numbers, Picks, Sieve, vectors, width }
import ./tally { Tally, bar_for }

// A heat's pairs have at most this many members in all, so that their tables stay in the cache.
const heat_size = 4096

// A heat takes stock after this many decks, or later on after a quarter as many as it has done.
const least_step = 4
const largest_step = 64

// `tally` is of all the shuffles only if the pair `is_finished`. If it is, and its own chance is at
// most 1 in 20, then `junctions` are the ones that differ.
pub data Finding { tally: Tally, is_finished: Bool, junctions: List<Size> }

pub spec fn Finding.is_of(self, plan: Plan) -> Bool {
  @tally.first == 0
    and @tally.end <= plan.shuffles
    and if @is_finished { @tally.end == plan.shuffles }
}

// A pair isn't shuffled any further once `enough` labelings have surely scored as high as its own.
// If that's none, every pair gets all of the shuffles. A tally with over `most_doubts` is settled
// at once.
pub data Rules { plan: Plan, enough: Size? = none, most_doubts: Size = tally.most_doubts }

spec fn Rules.stops_at(self, ways: Int) -> Bool { @enough is some(enough) and ways >= enough }

// No pair can stop, even if the true labels and every shuffle score as high as its own.
pub spec fn Rules.never_stops(self) -> Bool { not @stops_at(@plan.shuffles + 1) }

// A junction whose count may still be low enough.
type Question { junction: Size, bar: Range, tally: Tally = Tally.empty() }

// One pair in a heat. `sieve` is over the columns of its `junction_sieves`. Its first group is
// wherever a deck's label is at most `level`. `counts` are how many members its groups really
// have.
type Duel {
  first: Size,
  second: Size,
  counts: ProofOnly<(Size, Size)>,
  level: u16,
  sieve: Sieve,
  bar: Range,
  tally: Tally = Tally.empty(),
  is_running: Bool = true,
  junction_sieves: List<Sieve>,
  questions: List<Question>,
  quiet_lengths: List<F32> = [],
  differing: List<Size> = [],
}
  // Its junctions have had the same shuffles as it has.
  claim @tally.first == 0 and are_up_to(@questions, @tally.end)

spec fn are_up_to(questions: [Question], end: Int) -> Bool {
  every question in questions { question.tally.first == 0 and question.tally.end == end }
}

// The tallies are of deck `number`.
spec fn are_of_deck(tallies: [Tally], number: Size, plan: Plan) -> Bool {
  every tally in tallies {
    tally.first == min(number * deck_size, plan.shuffles)
      and tally.end == min((number + 1) * deck_size, plan.shuffles)
  }
}

// These labels give each of the duel's groups exactly as many members as it really has.
spec fn Duel.is_split_by(self, labels: [u16]) -> Bool {
  labels.count(label => label <= @level) == @counts.0 and labels.size == @counts.0 + @counts.1
}

pub fn run(groups: [Group], pairs: [(Size, Size)], rules: Rules) -> List<Finding> {
  claim result.size == pairs.size and every finding in result { finding.is_of(rules.plan) }
  claim if rules.never_stops() {
    every finding in result { finding.is_finished }
  }

  heats = heats_of(pairs.map(((a, b)) => (groups[a].size, groups[b].size)))
  results = parallel.map(heats, heat => run_heat(groups, heat.map(at => pairs[at]), rules))

  var findings =
    List.filled(pairs.size, Finding { tally: Tally.empty(), is_finished: false, junctions: [] })
  for number, heat in heats {
    invariant findings.size == pairs.size
      and every finding in findings { finding.is_of(rules.plan) }
    invariant every earlier in heats[..number] {
      every at in earlier {
        if rules.never_stops() { findings[at].is_finished }
      }
    }

    for place, at in heat {
      invariant findings.size == pairs.size
        and every finding in findings { finding.is_of(rules.plan) }
      invariant every earlier in heats[..number] {
        every each in earlier {
          if rules.never_stops() { findings[each].is_finished }
        }
      }

      invariant every each in heat[..place] {
        if rules.never_stops() { findings[each].is_finished }
      }

      findings[at] = results[number][place]
    }
  }

  findings
}

spec fn pair_size(groups: [Group], pair: (Size, Size)) -> Int {
  if pair.0 < groups.size and pair.1 < groups.size {
    groups[pair.0].size + groups[pair.1].size
  } else {
    0
  }
}

// Returns positions in `counts`. A heat is in the order of its first counts, and the largest is
// first.
fn heats_of(counts: [(Size, Size)]) -> List<List<Size>> {
  claim every heat in result { is_heat(heat, counts) }
  claim every at in 0..counts.size {
    any heat in result { heat.has(at) }
  }

  order = counts.sorted_indexes((a, b) => (a.0 + a.1, a.0) < (b.0 + b.1, b.0))
  runs = order.map(at => Size(at)).chunks_by(at => counts[at].0 + counts[at].1).map(run => copy run)
  prove runs.flat_map(run => run) == order.map(at => Size(at))
  prove every at in 0..counts.size {
    any run in runs { run.has(at) }
  } by {
    is_in_a_piece(runs, at)
  }

  prove every run in runs { is_heat(run, counts) }
  heats = runs.flat_map(alike => split(alike, counts[alike[0]].0 + counts[alike[0]].1))
  prove every run in runs {
    every at in run {
      any heat in heats { heat.has(at) }
    }
  }

  prove every heat in heats { is_heat(heat, counts) }
  heats.sorted_by(heat => -heat.size * (counts[heat[0]].0 + counts[heat[0]].1))
}

// Splits pairs that each have this many members into heats of about the same size.
fn split(alike: [Size], members: Int) -> List<List<Size>> {
  claim every heat in result {
    heat.size > 0 and every at in heat { alike.has(at) }
  }

  claim every at in alike {
    any heat in result { heat.has(at) }
  }

  heat_count = alike.size.ceil_div(max(heat_size / members, 1))
  heats = alike.chunks(alike.size.ceil_div(heat_count)).map(heat => copy heat)
  prove heats.flat_map(heat => heat) == alike

  heats
}

spec fn is_heat(heat: [Size], counts: [(Size, Size)]) -> Bool {
  (every at in heat { at < counts.size }) and every at in heat {
    counts[at].0 + counts[at].1 == counts[heat[0]].0 + counts[heat[0]].1
  }
}

// A member's label is the number of pairs whose first group ends before it.
fn heat_labels(ends: [Size], members: Size) -> List<u16> {
  claim result.size == members
  claim every end in ends {
    if 0 < end <= members { result.count(label => label <= result[end - 1]) == end }
  }

  labels = List.filled_by(members, member => u16(ends.count(end => end <= member)))
  prove every end in ends {
    if 0 < end <= members { labels.count(label => label <= labels[end - 1]) == end }
  } by {
    splits_at(labels, ends, end)
  }

  labels
}

fn run_heat(groups: [Group], pairs: [(Size, Size)], rules: Rules) -> List<Finding> {
  proved require every pair in pairs { pair_size(groups, pair) == pair_size(groups, pairs[0]) }

  claim result.size == pairs.size and every finding in result { finding.is_of(rules.plan) }
  claim if rules.never_stops() {
    every finding in result { finding.is_finished }
  }

  ends: List<Size> = pairs.map(pair => groups[pair.0].size)
  labels = heat_labels(ends, ends[0] + groups[pairs[0].1].size)
  var duels = parallel.filled_by(pairs.size, at => Duel.of(groups, pairs[at], labels[ends[at] - 1]))
  prove every at, duel in duels {
    duel.level == labels[ends[at] - 1] and duel.counts.0 == ends[at] and 0 < ends[at] <= labels.size
  }

  prove every duel in duels { duel.is_split_by(labels) }
  prove every duel in duels { duel.has_played(0, rules) }
  deck_count = rules.plan.shuffles.ceil_div(deck_size)
  var done = 0
  while done < deck_count and duels.any(duel => duel.is_running) {
    invariant duels.size == pairs.size and done <= deck_count
    invariant every duel in duels { duel.is_split_by(labels) and duel.has_played(done, rules) }

    step = min((done / 4).clamp(least_step, largest_step), deck_count - done)
    parts = parallel.filled_by(step, at => play(duels, labels, done + at, rules.plan))
    for at, edit duel in duels {
      invariant every place, each in duels {
        each.is_split_by(labels)
          and each.has_played(if place < at { done + step } else { done }, rules)
      }

      if not duel.is_running { continue }
      for deck, tallies in parts {
        invariant duel.tally.end == deck_start(done + deck, rules.plan)

        duel.add(tallies[at])
      }

      duel.take_stock(groups, rules)
    }

    done += step
  }

  duels.parallel_each((_, edit duel) => {
    if not duel.questions.is_empty() { duel.name_junctions(groups, rules) }
  })

  duels.map(duel => Finding {
    tally: duel.tally,
    is_finished: duel.is_running,
    junctions: duel.differing,
  })
}

// It has had all of the first `decks` decks, unless it has stopped with enough ways.
spec fn Duel.has_played(self, decks: Int, rules: Rules) -> Bool {
  if @is_running {
    @tally.end == min(decks * deck_size, rules.plan.shuffles)
  } else {
    @tally.end <= rules.plan.shuffles and rules.stops_at(@tally.sure + 1) and @questions.size == 0
  }
}

// Returns the members of each of a pair's groups, laid together. A duel makes these again when
// it needs them, which is quick, and saves memory.
fn laid_out(groups: [Group], pair: (Size, Size)) -> (List<Average>, List<Average>) {
  var first = junctions.laid_together(groups[pair.0] + groups[pair.1])
  second = first.split_off(groups[pair.0].size)
  (first, second)
}

pub fn junctions_of(groups: [Group], pair: (Size, Size)) -> Junctions {
  (first, second) = laid_out(groups, pair)
  Junctions.of(first, second)
}

pub fn contrast_of(groups: [Group], pair: (Size, Size)) -> Contrast {
  (first, second) = laid_out(groups, pair)
  Contrast.of(first, second)
}

fn Duel.of(groups: [Group], pair: (Size, Size), level: u16) -> Duel {
  claim result.counts == (groups[pair.0].size, groups[pair.1].size)
  claim result.level == level and result.is_running and result.tally.end == 0

  (first, second) = pair
  (a, b) = laid_out(groups, pair)
  (own, whole, first_count) = (Junctions.of(a, b), Contrast.of(a, b), groups[first].size)
  clouds = List.filled_by(own.observed.size, junction => own.cloud(junction))
  junction_sieves = clouds.map(cloud => Sieve.of(cloud, first_count))

  sieve = Sieve.over(junction_sieves, whole.cloud.squares, first_count)

  questions = List.filled_by(clouds.size, junction => {
    Question { junction, bar: bar_for(own.observed[junction]) }
  })

  var duel = Duel {
    first,
    second,
    counts: proof_only((first_count, groups[second].size)),
    level,
    sieve,
    bar: bar_for(whole.observed()),
    junction_sieves,
    questions,
  }

  duel.find_quiet_lengths()
  duel
}

fn Duel.find_quiet_lengths(edit self) {
  lowest = @questions.map(question => question.bar.low).min() else return
  @quiet_lengths = @junction_sieves.map(sieve => sieve.quiet_length(lowest))
}

// `tallies` are the pair's own, and then one for each question.
fn Duel.add(edit self, tallies: [Tally]) {
  require tallies.size == @questions.size + 1
  proved require every tally in tallies {
    tally.first == @tally.end and tally.end == tallies[0].end
  }

  claim @tally.end == tallies[0].end

  for at, edit question in @questions { question.tally.add(tallies[at + 1]) }

  @tally.add(tallies[0])
}

fn Duel.take_stock(edit self, groups: [Group], rules: Rules) {
  proved require @tally.end <= rules.plan.shuffles
  claim @tally.is_closer_than(old @tally) and @is_running == (not rules.stops_at(@tally.sure + 1))
  claim @is_running or @questions.is_empty()

  // Doubts don't pile up, however many shuffles there are.
  claim @tally.doubts.size <= rules.most_doubts and are_few(@questions, rules)

  if @tally.doubts.size > rules.most_doubts {
    whole = contrast_of(groups, (@first, @second))
    @tally.settle(doubts => whole.count_reaching(rules.plan, doubts))
  }

  chance = @tally.least_chance(rules.plan)
  @is_running = rules.enough is not some(enough) or chance.ways < enough
  if not (@is_running and chance.is_beyond_chance()) { @questions.clear() }
  @questions.retain(question => question.is_open(rules.plan))
  if @questions.any(question => question.tally.doubts.size > rules.most_doubts) {
    @settle(junctions_of(groups, (@first, @second)), rules)
  }

  @find_quiet_lengths()
}

fn Duel.name_junctions(edit self, groups: [Group], rules: Rules) {
  // A junction is only named once it has had every shuffle.
  proved require @tally.end == rules.plan.shuffles

  own = junctions_of(groups, (@first, @second))
  @settle(own, rules)
  @differing = own.named(@questions.map(question => question.junction))
}

spec fn are_few(questions: [Question], rules: Rules) -> Bool {
  every question in questions { question.tally.doubts.size <= rules.most_doubts }
}

// Settles the doubts of each junction that has too many, or that they could tip. Drops those
// that aren't beyond chance.
fn Duel.settle(edit self, own: Junctions, rules: Rules) {
  proved require @tally.end <= rules.plan.shuffles
  claim @questions.size <= old @questions.size and are_few(@questions, rules)

  // Those that are left are beyond chance, whichever way their doubts go.
  claim every question in @questions {
    20 * (question.tally.sure + question.tally.doubts.size + 1) <= rules.plan.shuffles + 1
  }

  plan = rules.plan
  for edit question in @questions {
    can_wait = question.tally.doubts.size <= rules.most_doubts
    if can_wait and question.tally.most_chance(plan).is_beyond_chance() { continue }
    junction = question.junction
    question.tally.settle(doubts => own.count_reaching(junction, plan, doubts))
  }

  @questions.retain(question => question.is_open(plan))
}

fn Question.is_open(self, plan: Plan) -> Bool {
  proved require @tally.end <= plan.shuffles

  @tally.least_chance(plan).is_beyond_chance()
}

// Returns what one deck adds to each duel.
fn play(duels: [Duel], labels: [u16], number: Size, plan: Plan) -> List<List<Tally>> {
  proved require every duel in duels { duel.is_split_by(labels) }
  claim every tallies in result { are_of_deck(tallies, number, plan) }

  shuffles = Dealt.of(labels, number, plan)
  var picks = sieve.room_for_picks(labels.size), picked: u16? = none
  duels.map(duel => {
    invariant if picked is some(level) {
      sieve.are_picked(picks, shuffles.levels, level) and sieve.are_whole(picks)
    }

    if not duel.is_running { return [] }
    if picked != duel.level { sieve.find_picks(shuffles.levels, duel.level, edit picks) }
    picked = duel.level
    prove every v in 0..vectors {
      every k in 0..width { duel.is_split_by(in_shuffle(shuffles.levels, v, k)) }
    } by {
      keeps_split(duel, in_shuffle(shuffles.levels, v, k), labels)
    }

    duel.play(picks, shuffles)
  })
}

fn Duel.play(self, picks: [Picks], shuffles: Dealt) -> List<Tally> {
  proved require sieve.are_picked(picks, shuffles.levels, @level), sieve.are_whole(picks)
  proved require every v in 0..vectors {
    every k in 0..width { @is_split_by(in_shuffle(shuffles.levels, v, k)) }
  }

  claim every tally in result { tally.first == shuffles.first and tally.end == shuffles.end }

  var lengths: Numbers = [[0.0; width]; vectors], highest = Highest {}
  quiet = if @questions.is_empty() { @quiet_lengths[..0] } else { @quiet_lengths[..] }
  sieve.sift_all(@junction_sieves, picks, quiet, edit lengths, edit highest)

  var own = Highest {}
  @sieve.raise(picks, lengths, @sieve.quiet_length(@bar.low), edit own)
  var tallies: List<Tally> = [shuffles.tally(own, @bar)]
  for question in @questions { tallies.push(shuffles.tally(highest, question.bar)) }
  tallies
}
